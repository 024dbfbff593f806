// Why a chapter stopped the delivery.
pub data Failure {
  reason: Text,
  // What the checker or the service had to say. It may have any characters, on many lines.
  details: Text = "",
  // An upload may have been carried out, though the service never confirmed it.
  may_be_published: Bool = false,
  // It's an upload that was to replace the published text.
  is_correction: Bool = false,
}
