// A reader's view: the index as it stood at one moment. Every read goes through here, and none of
// them may use a port, so they have no way to see a later commit.
import ./document { Document, Id }
import ./index { Index }

pub type View { pub readonly index: Frozen<Index> }

pub fn View.new(take index: Frozen<Index>) -> View { View { index } }

pub fn View.get(self, id: Id) -> Document? uses nothing { @index.find(id) }
