// The paragraph in which a form says why it can't go on.

pub view Complaint(text: Str, ...p) {
  if not text.is_empty() { <p class="alert danger" role="alert" ...>{text}</p> }
}
