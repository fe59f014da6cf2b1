import ../wording { Phrase }

// A change or a decision, with its particulars underneath.
pub view PhraseLines(phrase: Phrase) {
  <span class="phrase">
    <span>{phrase.title}</span>
    if not phrase.detail.is_empty() { <small>{phrase.detail}</small> }
  </span>
}
