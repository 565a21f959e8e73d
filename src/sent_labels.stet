// Checks the labels that a request sends, and puts each in its one spelling.
import error
import json { Json }
import ./dump { Condition, Dump, Label }

fn label_in(field: Str, typed: Str) -> Label {
  error.check_field(field, dump.read_label(typed), "must be 1 to 100 printable ASCII characters")
}

pub fn optional_label_in(field: Str, typed: Text?) -> Label? { label_in(field, try typed) }

const path_separators = ascii_set("/\\;")

// A model is part of its map's path, where such a segment would be refused.
pub fn refuse_dot_segment(model: Str) {
  if model.split_in(path_separators).any(segment => segment is "." | "..") {
    fail error.with_field(error.bad_request("can't have . or .. as a whole part"), "model")
  }
}

// Only a model that's being saved has the limit on dots, so that older dumps can still be listed.
pub fn new_model_in(typed: Str) -> Label {
  model = label_in("model", typed)
  refuse_dot_segment(model)
  model
}

// What a relabeling sends. A label that's none is carried over.
pub data NewLabels is Json { model: Text?, serial: Text?, condition: Condition? }

// The same, once it has been checked. A serial of `some(none)` takes the old one away.
pub data CheckedLabels { model: Label?, serial: Label??, condition: Condition? }

pub fn NewLabels.checked(self) -> CheckedLabels {
  CheckedLabels {
    model: if @model is some(typed) { new_model_in(typed) } else { none },
    serial: match @serial {
      none => none
      some("") => some(none)
      some(typed) => some(some(label_in("serial", typed)))
    },
    condition: @condition,
  }
}

pub fn CheckedLabels.applied_to(self, earlier: Dump) -> Dump {
  Dump {
    ..earlier,
    model: @model else earlier.model,
    serial: if @serial is some(serial) { serial } else { earlier.serial },
    condition: @condition else earlier.condition,
  }
}
