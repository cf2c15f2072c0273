// The four things that the page asks about before it does them.
import widgets/dialog
import ./bench
import ./kept

pub type Question = start_over | rub_out | ask_guild | bring_back(key: Text)

// Does it after a yes. By then another tab may have opened a different robe, in this tab too.
pub fn ask(question: Question) {
  id = bench.id
  if needs_yes(question) and not await confirm(question) { return }
  match question {
    // This question names its robe, so the yes is good for that one, whichever is open now.
    :start_over => bench.start_over(id)

    // These name none, and are moves on the open robe. So they give up if that has changed.
    :rub_out => if bench.id == id { bench.clear_chart() }
    :ask_guild => if bench.id == id { bench.ask_guild() }

    // This is about a save, whichever robe is open.
    :bring_back(key) => kept.bring_back(key)
  }
}

// The guild answers at once if there's no seal left for it to cost.
fn needs_yes(question: Question) -> Bool {
  if question != :ask_guild { return true }

  // This tab may have missed another's "Start over", which gives the seal back.
  bench.read_save_again()
  bench.has_insight()
}

fn confirm(question: Question) -> Bool {
  (title, detail, accept): (Text, Str, Str) = match question {
    :start_over => (
      "Start {bench.robe.title} over?",
      "Its rows, its chart and its seals will be lost.",
      "Yes, start over",
    )
    :rub_out => ("Rub out the whole chart?", "The rows that you’ve woven will stay.", "Rub it out")
    :ask_guild => (
      "Ask the guild for the next row?",
      "You’ll lose this robe’s seal for insight. It costs no yarn.",
      "Yes, ask",
    )
    :bring_back(_) => (
      "Bring back the kept save?",
      "Each robe that’s begun there comes back in place of your work on it, unless it’s mended now.",
      "Yes, bring it back",
    )
  }

  // Only rubbing out can be undone.
  await dialog.confirm(title, detail: detail, accept: accept, is_destructive: question != :rub_out)
}
