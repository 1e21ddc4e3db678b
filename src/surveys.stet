// One map once it's on the canvas: the damage that it drew, and where it looked.
import ./coverage { Coverage }
import ./kinds { Kind }
import ./segments { Segment }
import ./shapes { Contact, Layer, Shape }

// A feature is a crack or a loss, and is known by its index in `ids` and in `damage`.
pub data Survey { ids: List<Text>, damage: Layer, coverage: Coverage }

pub fn Survey.shape(self, feature: Size) -> read Shape { @damage.shapes[feature] }

pub fn Survey.kind(self, feature: Size) -> Kind {
  if @shape(feature).is_filled { :loss } else { :crack }
}

pub fn Survey.contacts(self, line: Segment, reach: F64, kind: Kind) -> List<Contact> {
  @damage.contacts(line, reach).filter(contact => @kind(contact.index) == kind)
}
