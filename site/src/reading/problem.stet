import ./words { Span }

// A mistake in the typed text, and what to tell the person who typed it.
pub data Problem { span: Span, message: Text }
