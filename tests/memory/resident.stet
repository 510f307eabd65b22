// What Linux says of this process's memory, in bytes.
import io

pub data Broken { what: Text }

pub fn now() -> Int { read_status("VmRSS:") }

pub fn peak() -> Int { read_status("VmHWM:") }

// Fails if the peak has risen by 1 MB or more.
pub fn expect_no_growth(earlier_peak: Int) {
  growth = peak() - earlier_peak
  if growth >= 1_000_000 { fail Broken { what: "the peak rose by {growth} bytes" } }
}

fn read_status(label: Str) -> Int {
  status = io.read_text("/proc/self/status")
  for line in status.lines() {
    if line.strip_prefix(label)?.trim_suffix("kB").trim().to_int() is some(kib) {
      return 1024 * kib
    }
  }

  fail Broken { what: "the status has no {label}" }
}
