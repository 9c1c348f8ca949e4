// A point's or a ramp's text that isn't saved yet. It's kept here and not in its field, since a
// press on a picture comes before the field hears that it has been left, and may take the field
// away. document.stet says when it's saved.
import ../fields { Field }
import ../subject { Identity }
import ./stored

data Typing { field: Field, text: Text, part: Identity? }

var waiting: Typing? = none

pub live field = @waiting?.field

pub fn text_in(wanted: Field) -> Text? {
  if @waiting is some(typing) and typing.field == wanted { typing.text } else { none }
}

pub fn hold(typed_in: Field, text: Str) {
  part = typed_in.subject().part_id().map(id => stored.identify(:part(id)))
  @waiting = Typing { field: typed_in, text, part }
}

// What has to be there for the text to be saved. That's the part that it was typed for, and the
// point or the ramp as it shows now, since a field stays on one that's renamed in plain view.
pub fn meant_for() -> List<Identity> {
  typing = @waiting else return []
  [typing.part, stored.identify(typing.field.subject())].filter_map(it => it)
}

pub fn drop() { @waiting = none }

// Stops holding the text, and gives it with its field.
pub fn finish() -> (Field, Text)? { @waiting.take().map(it => (it.field, it.text)) }
