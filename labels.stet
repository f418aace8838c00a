// Labels as a rule writes them. A label of none stands for any label.

pub type Label =
  | text(Text)
  // It fits any label, but the same one wherever it stands.
  | variable(Text)

// The label of each variable that's known so far, by its name.
internal type Variables = Map<Text, Text>

// With these variables, the label means just this text.
internal spec fn Label.means(self, variables: Variables, text: Text) -> Bool {
  match self {
    :text(plain) => plain == text
    :variable(name) => variables.get(name) == text
  }
}

internal spec fn asks_for(wanted: Label?, variables: Variables, text: Text) -> Bool {
  if wanted is some(label) { label.means(variables, text) } else { true }
}

// Returns the text that the label means, or none if it has a variable that isn't known.
internal fn Label.spelled(self, variables: Variables) -> Text? {
  claim every text: Text { (result == text) == @means(variables, text) }

  match self {
    :text(plain) => plain
    :variable(name) => try variables.get(name)
  }
}

// Returns the text that a rule writes for the label, given all of its match's variables.
internal fn Label.written(self, variables: Variables) -> Text {
  claim @means(variables, result)

  @spelled(variables) else panic("a rule only writes its match's variables")
}

internal fn label_is(wanted: Label?, variables: Variables, text: Text) -> Bool {
  claim result == asks_for(wanted, variables, text)

  match wanted else return true {
    :text(plain) => plain == text
    :variable(name) => variables.get(name) == text
  }
}

// Like `label_is`, but a variable that isn't known yet fits anything.
internal fn label_fits(wanted: Label?, variables: Variables, text: Text) -> Bool {
  label_is(wanted, variables, text) or unknown_variable(wanted, variables) is not none
}

// Like `label_fits`, but a variable that isn't known yet is given this text.
internal fn bind(edit variables: Variables, wanted: Label?, text: Text) -> Bool {
  name = unknown_variable(wanted, variables) else return label_is(wanted, variables, text)
  variables[name] = text
  true
}

// Returns the variable that a label is, if it's one that isn't known yet.
internal fn unknown_variable(wanted: Label?, variables: Variables) -> Text? {
  if wanted is some(:variable(name)) and not variables.has(name) { name } else { none }
}

internal fn Label.variable_names(self) -> List<Text> {
  match self {
    :text(_) => []
    :variable(name) => [name]
  }
}
