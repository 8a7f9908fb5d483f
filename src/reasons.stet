// Why a group's tables are withheld.
import ./links { Link }

pub type Reason =
  | linked(Link)
  | out_of_time
  | unanswered(cell: Text, failures: List<Text>)  // with what went wrong for each solver
  | too_narrow(cell: Text)

pub fn Reason.message(self) -> Text {
  match self {
    :linked(link) => link.message()
    :out_of_time => "the deadline came before its checks had passed"
    :unanswered(cell, failures) => "no answer for {cell}: {failures.join("; ")}"
    :too_narrow(cell) =>
      "the solver found too narrow a range for {cell}, and hiding more won't help"
  }
}
