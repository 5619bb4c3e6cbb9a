// Makes forty million corrections among 200,000 records. It takes about two minutes, so the gate
// only runs it with fewer.
import ../test/limits { timed }
import ../test/memory { move_offices }

fn main() {
  // This is under twice the memory that it takes with no pairs left behind.
  timed("move offices", () => move_offices(200_000), memory: 100 << 20, time: 10m)
}
