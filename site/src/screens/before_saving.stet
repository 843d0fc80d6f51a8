// The question that she's asked before any walk is saved, from the form or from a file. The claims
// in app.stet rest on it.
import widgets/dialog
import ../notebook
import ../rules/walk { Walk }
import ../words

// What a screen has to ask, apart from any new names, and the words on its two buttons.
pub data Prompt {
  title: Text = "Is this what you meant?",
  warnings: List<Text> = [],
  accept: Text,
  decline: Text,
  is_destructive: Bool = false,
}

// The walks as the diary would take them now, and what she has to agree to first.
data Review { walks: List<Walk>, new_names: List<Text>, prompt: Prompt }

fn review_of(written: [Walk], prompt: Prompt) -> Review {
  walks = notebook.current.without_new_commas(written)
  Review { walks, new_names: notebook.current.new_names(walks), prompt }
}

fn Review.has_nothing_to_ask(self) -> Bool { @new_names.is_empty() and @prompt.warnings.is_empty() }

fn Review.asks_no_more_than(self, agreed: Review) -> Bool {
  @new_names.all(name => agreed.new_names.has(name))
    and @prompt.warnings.all(warning => agreed.prompt.warnings.has(warning))
}

// The walks as they're to be saved, or none if she goes back. Another tab can change the diary
// while she decides, so they're reviewed again after a yes.
pub fn agree(written: [Walk], prompt_now: fn() -> Prompt) -> List<Walk>? {
  var review = review_of(written, prompt_now())
  if review.has_nothing_to_ask() { return review.walks }
  loop {
    is_sure = await dialog.confirm(
      review.prompt.title,
      detail: words.with_new_names(review.prompt.warnings, review.new_names),
      accept: review.prompt.accept,
      decline: review.prompt.decline,
      is_destructive: review.prompt.is_destructive,
    )

    if not is_sure { return none }

    // The computer may have slept with the question open. The walks' dates were checked before it,
    // so this is for the screens that she goes back to, which have to show the new day.
    notebook.check_the_date()

    latest = review_of(review.walks, prompt_now())
    if latest.asks_no_more_than(review) { return latest.walks }
    review = latest
  }
}
