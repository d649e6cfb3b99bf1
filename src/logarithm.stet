// Base 10 logarithms in fixed point. Floats would do the same job, but nothing could be proved
// about which of two results is the larger.

const max_argument = 50_000

pub type Argument = Int where 1 <= it <= max_argument
type Millionths = Int where 0 <= it <= 5_000_000

type Table { logs: List<Millionths> }
  where logs.size == max_argument and every i in 1..logs.size { logs[i - 1] < logs[i] }

const common = Table { logs: List.filled_by(max_argument, i => rounded_log10(i + 1)) }

fn rounded_log10(n: Int) -> Millionths {
  (F64(n).log10() * 1e6).round().to_int(0, 5_000_000) else panic("the table ends before 100,000")
}

// Returns the logarithm in millionths.
pub fn log10(n: Argument) -> Millionths { common.logs[n - 1] }

pub proof fn log10_rises(low: Argument, high: Argument) {
  require low < high

  claim log10(low) < log10(high)

  if low < high - 1 { log10_rises(low, high - 1) }
}

test log10 {
  1      => 0
  2      => 301_030
  1000   => 3_000_000
  50_000 => 4_698_970
}
