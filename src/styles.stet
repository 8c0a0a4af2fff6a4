// Every style on the screen, by what it's for.
import extra/tui { Style }
import ./casebook { Status }
import ./verdict { Verdict }

pub const plain = Style {}
pub const heading = Style { bold: true }
pub const faint = Style { dim: true }

pub const failure = Style { color: :red }
pub const pass = Style { color: :green }

pub const news = Style { color: :cyan }
pub const warning = Style { color: :yellow }
pub const surprise = Style { color: :yellow, bold: true }
pub const error = Style { color: :red, bold: true }

pub const target = Style { color: :yellow, bold: true }
pub const left_out = Style { dim: true, strike: true }

pub table of_status(status: Status) -> Style {
  :passed    => pass
  :failed    => failure
  :waiting   => warning
  :set_aside => faint
}

pub fn of_verdict(given: Verdict) -> Style {
  match given {
    :not_the_order(_, _) | :needs_no_spoiler(_) | :unexplained => surprise
    :solved(_) | :cleaner_unknown(_) | :cleaner_out_of_reach(_) => news
    :never_failed | :several_suspects(_) => plain
  }
}
