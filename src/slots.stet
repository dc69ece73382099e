// The places in an object where a value can be kept. The scripts only ever name a variable or a
// field, so they can't reach the tracer's own bookkeeping.
pub type Slot =
  | variable(Text)       // of a scope, which may be a module or a class
  | field(Text)          // a key or an attribute
  | other_fields         // whatever was stored under keys that aren't known
  | other_keys           // those keys
  | items                // a list's sequence
  | values               // the list of an outside mapping's values
  | base                 // what an unseen constructor has made of an instance's arguments
  | written              // all that has been written to a file or another stream
  | picked(index: Text)  // what an index has picked from a list, or None once it's reordered
  | slices               // those that have been taken of some outside data
  | popped               // the popped stories that an item may have been
  | made                 // written by a route that makes the object, though it stays empty
  | loaded               // set once a module's top level has started
  | jinja(JinjaSlot)

pub type JinjaSlot =
  | given     // the dictionaries that the scripts gave a scope, in the order that they're searched
  | layers    // a run's own template, and then those that it extends
  | parent    // the template that a top level extends, or None
  | escaping  // a run's current setting for autoescaping
  | passes    // what a loop has written, or None if it has made no pass
  | level     // the items that a recursive loop was called with
  // Each of these holds an outside value from where an environment got a setting of that kind.
  | other_language
  | extension
  | unseen_settings

// Code that goes through all of an object's slots asks these which to take.
// - `is_content`: whoever is given the object can reach what the slot holds.
// - `is_copied`: it's as true of a new object that stands in for this one.
// - `is_shared`: a change to it can matter to the next function that unseen code calls.
pub table Purpose | is_content: Bool | is_copied: Bool | is_shared: Bool {
  ordinary        | true             | true            | true
  // What each of those functions writes is a separate page.
  output          | true             | true            | false
  // It only remembers which of the list's own items was read, and a new list has other items.
  memo            | true             | false           | false
  // It leads to other objects that were made from this one. They aren't parts of it, and weren't
  // made from its stand-in.
  offshoots       | false            | false           | true
}

pub fn Slot.purpose(self) -> Purpose {
  match self {
    :variable(_) | :field(_) | :other_fields | :other_keys | :items | :values | :base => :ordinary
    :made | :loaded | :jinja(_) => :ordinary
    :written => :output
    :picked(_) => :memo
    :slices | :popped => :offshoots
  }
}

pub fn Slot.variable_name(self) -> Text? {
  if self is :variable(name) { name } else { none }
}

pub fn Slot.field_name(self) -> Text? {
  if self is :field(name) { name } else { none }
}
