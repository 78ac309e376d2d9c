// How callers refer to one part of a catalog.

// Names one language in one component.
pub data Slot { language: Text, component: Text }

pub fn Slot.new(language: Str, component: Str) -> Slot { Slot { language, component } }
