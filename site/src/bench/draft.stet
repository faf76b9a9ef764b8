// What's in the text box, which the reader and the workbench take turns to write.
import ./undo_key { FieldText }
import ../css/tokens { Refusal }

// What came of the last press of "Load".
pub type Outcome = untried | loaded | refused(Refusal)

pub type Draft {
  pub field: FieldText,
  pub outcome: Outcome = :untried,

  // The last listing that the workbench wrote. Any other text in the field is the reader's own.
  given: Text,

  // The last text of the reader's own that was written over.
  set_aside: Text? = none,
}

pub fn Draft.new(listing: Str) -> Draft { Draft { field: FieldText(listing), given: listing } }

pub fn Draft.give(edit self, listing: Str) {
  @write_over(listing)
  @given = listing
}

pub fn Draft.can_bring_back(self) -> Bool { @set_aside is not none }

pub fn Draft.bring_back(edit self) {
  older = @set_aside.take() else return
  @write_over(older)
}

// An edited text is no longer the one that was loaded. A refusal stays, to mend the text by.
pub fn Draft.mark_edited(edit self) {
  if @outcome is :loaded { @outcome = :untried }
}

fn Draft.write_over(edit self, text: Str) {
  if @field.text != @given { @set_aside = @field.text }
  @field.rewrite(text)
  @outcome = :untried
}
