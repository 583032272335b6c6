// The magazine's folder. No other module touches a file.
import io
import ./records { Records }
import ./sheet { Sheet }

// Every file has to be there. A missing history that counted as empty would send everything again.
pub fn read_records(folder: Path) -> Records {
  Records {
    issues: read_sheet(folder, "issues.csv"),
    subscribers: read_sheet(folder, "subscribers.csv"),
    subscriptions: read_sheet(folder, "subscriptions.csv"),
    suspensions: read_sheet(folder, "suspensions.csv"),
    mailings: read_sheet(folder, "mailings.csv"),
  }
}

fn read_sheet(folder: Path, name: Str) -> Sheet {
  Sheet { name, bytes: io.read("{folder}/{name}") }
}
