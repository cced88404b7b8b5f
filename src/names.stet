// The names that clients choose. None has a space or a line break, so each is one word of a reply.
import bytes { Bytes }

pub type Name = Text where is_name(it)

// Each walker names their own surveys, so two who choose the same name don't share one.
pub data SurveyId { walker: Name, name: Name }

pub SurveyId is Bytes

fn is_name(text: Str) -> Bool {
  1 <= text.size <= 64
    and text.bytes.all(c => c is 'a'..='z' | 'A'..='Z' | '0'..='9' | '-' | '_' | '.')
}
