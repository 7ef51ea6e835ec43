// Anyone can open a guest cart, so those that nobody came back to are deleted.
import server/jobs_sql
import ./access

pub fn run() {
  jobs_sql.every("delete abandoned guest carts", 1h, tx => {
    tx.execute(
      "delete from {access.all_guest_carts()} where changed_at < now() - interval '1 year'"
    )
  })
}
