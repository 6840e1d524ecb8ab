// Whole plans, as the user sees them: which steps are marked, and where `e` lands.
import extra/term_ui as ui
import ./driver { down, frame_after, library_of, squeezed }
import ./shorthand { plan_of }

fn selected_words(text: Str, keys: Str) -> List<Text> {
  ui.highlighted_text(frame_after(library_of(text), keys)).words().map(word => "{word}")
}

fn is_mark(word: Str) -> Bool { word == "◆" or word == "stopped" or word.ends_with("×") }

// Each step's "Off by" column.
fn marks(text: Str) -> List<Text> {
  List.filled_by(plan_of(text).nodes.size, at => {
    selected_words(text, "\r{down.repeat(at)}").filter(word => is_mark(word)).join(" ")
  })
}

// The number of the step that `e` selects.
fn landing(text: Str) -> Int? { selected_words(text, "e")[0].to_int() }

test "an EXISTS that seldom matched was only stopped" {
  text = """
    Nested Loop Semi Join | 20 4000
      ->  Seq Scan on customers | 50 10000
      ->  Index Only Scan using i on orders | 20 {each("0", "0.40")} 1 10000
    """
  expect marks(text) == ["↑200×", "◆ ↑200×", "stopped"] and landing(text) == 2
}

test "a Limit that ran many times may have stopped its input, whatever its average" {
  text = """
    Nested Loop | 250 43000
      ->  Seq Scan on customers | 50 10000
      ->  Limit | 5 4 1 10000
            ->  Index Scan using i on orders | 200 4 1 10000
    """
  expect marks(text) == ["↑172×", "◆ ↑200×", "", "stopped"] and landing(text) == 2
  expect marks("Limit | 10 3\n  ->  Seq Scan on orders | 9000 3") == ["", "◆ ↓3,000×"]
}

test "an anti join is blamed if the side that it searches was only stopped" {
  text = """
    Nested Loop Anti Join | 1 6000
      ->  Seq Scan on customers | 10000 10000
      ->  Index Only Scan using i on orders | 20 0 1 10000
    """
  expect marks(text) == ["◆ ↑6,000×", "", "stopped"] and landing(text) == 1
}
