// Labels as a rule writes them. A label of none stands for any label.

pub type Label =
  | text(Text)
  // It fits any label, but the same one wherever it stands.
  | variable(Text)
  // The segments' texts, one after another.
  | joined(List<Segment>)

pub type Segment = text(Text) | variable(Text)

// The label of each variable that's known so far, by its name.
internal type Variables = Map<Text, Text>

internal const no_variables = Variables()

// With these variables, the label means just this text.
internal spec fn Label.means(self, variables: Variables, text: Text) -> Bool {
  match self {
    :text(plain) => plain == text
    :variable(name) => variables.get(name) == text
    :joined(segments) =>
      are_known(segments, variables) and text.bytes == bytes_of(segments, variables)
  }
}

spec fn Label.is_known(self, variables: Variables) -> Bool {
  match self {
    :text(_) => true
    :variable(name) => variables.has(name)
    :joined(segments) => are_known(segments, variables)
  }
}

spec fn are_known(segments: [Segment], variables: Variables) -> Bool {
  every segment in segments {
    if segment is :variable(name) { variables.has(name) }
  }
}

spec fn bytes_of(segments: [Segment], variables: Variables) -> [u8] {
  last = segments.last() else return []
  start = bytes_of(segments[..segments.size - 1], variables)
  match last {
    :text(plain) => start + plain.bytes
    :variable(name) => if variables.get(name) is some(label) { start + label.bytes } else { start }
  }
}

internal spec fn asks_for(wanted: Label?, variables: Variables, text: Text) -> Bool {
  if wanted is some(label) { label.means(variables, text) } else { true }
}

internal spec fn may_ask_for(wanted: Label?, variables: Variables, text: Text) -> Bool {
  if wanted is some(label) and label.is_known(variables) {
    label.means(variables, text)
  } else {
    true
  }
}

// Returns the text that the label means, or none if it has a variable that isn't known.
internal fn Label.spelled(self, variables: Variables) -> Text? {
  claim (result is not none) == @is_known(variables)
  claim every text: Text { (result == text) == @means(variables, text) }

  match self {
    :text(plain) => plain
    :variable(name) => try variables.get(name)
    :joined(segments) => join(segments, variables)
  }
}

fn join(segments: [Segment], variables: Variables) -> Text? {
  claim (result is not none) == are_known(segments, variables)
  claim if result is some(text) { text.bytes == bytes_of(segments, variables) }

  var text = ""
  for segment in segments {
    match segment {
      :text(plain) => text.add(plain)
      :variable(name) => text.add(try variables.get(name))
    }
  }

  text
}

// Returns the text that a rule writes for the label, given all of its match's variables.
internal fn Label.written(self, variables: Variables) -> Text {
  claim @means(variables, result)

  @spelled(variables) else panic("a rule only writes its match's variables")
}

internal fn label_is(wanted: Label?, variables: Variables, text: Str) -> Bool {
  claim result == asks_for(wanted, variables, text)

  match wanted else return true {
    :text(plain) => plain == text
    :variable(name) => variables.get(name) == text
    :joined(segments) => join(segments, variables) == text
  }
}

// Like `label_is`, but a label with a variable that isn't known yet fits anything.
internal fn label_fits(wanted: Label?, variables: Variables, text: Str) -> Bool {
  match wanted else return true {
    :text(plain) => plain == text
    :variable(name) => (variables.get(name) else return true) == text
    :joined(segments) => (join(segments, variables) else return true) == text
  }
}

// Like `label_fits`, but whatever the variables, the text has to contain each plain segment.
internal fn Label.might_spell(self, variables: Variables, text: Str) -> Bool {
  lacks_a_segment = self is :joined(segments)
    and segments.any(segment => segment is :text(plain) and not text.contains(plain))
  not lacks_a_segment and label_fits(self, variables, text)
}

// Like `label_is`, but if the label is a variable that isn't known yet, it's given this text.
internal fn bind(edit variables: Variables, wanted: Label?, text: Str) -> Bool {
  name = unknown_variable(wanted, variables) else return label_is(wanted, variables, text)
  variables[name] = text
  true
}

// Returns the variable that a label is, if it's one that isn't known yet.
internal fn unknown_variable(wanted: Label?, variables: Variables) -> Text? {
  if wanted is some(:variable(name)) and not variables.has(name) { name } else { none }
}

internal fn Label.variable_names(self) -> List<Text> {
  match self {
    :text(_) => []
    :variable(name) => [name]
    :joined(segments) =>
      segments.filter_map(segment => if segment is :variable(name) { name } else { none })
  }
}
