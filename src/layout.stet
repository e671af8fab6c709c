// The members that a bridge is made of.
import json { Json }
import ./stretches { Millimeters }

// The engineer's name for a member, such as S1-G2. It has to be safe in a path as it is.
pub type Label = Text where is_label(it), "must be 1 to 40 letters, digits, - or _"

fn is_label(text: Str) -> Bool {
  1 <= text.size <= 40
    and text.bytes.all(byte => byte.is_letter() or byte.is_digit() or byte is '-' | '_')
}

pub type MemberKind = beam | joint | deck
pub MemberKind is Json

pub type Access = foot | boat | lift
pub Access is Json

pub type Span = Int where 0 <= it <= 100_000
pub type Length = Millimeters where it >= 1

// `added_after` is how many inspections the bridge had when the member was added. If those had its
// label, that was another member. One that was saved before this field existed has 0.
pub data Member {
  kind: MemberKind,
  span: Span,
  length_mm: Length,
  access: Access,
  added_after: Size = 0,
}

// Whether the member had been added by the time that this inspection opened.
pub fn Member.was_there_for(self, inspection: Int) -> Bool { @added_after < inspection }
