// One call of the tool: what it asks for, in which store, and as part of which build.
import ./recipe { Key }
import ./request { Request }
import ./shelf { Shelf }
import ./store { Store }
import ./work { WorkArea }
import ./workshop { Workshop }

// `key` says which file the request is for, given the inputs that this call saw.
pub data Call { store: Store, request: Request, key: Key, parent: Parent? }

// The build that a call is part of. It has no workshop if it has ended, and the call outlived it.
pub data Parent { name: Text, workshop: Workshop? }

pub fn Parent.find(store: Store, name: Str) -> Parent {
  Parent { name, workshop: Workshop.current(WorkArea { store, name }) }
}

// Where the files that this call asks for are kept.
pub fn Call.shelf(self) -> Shelf {
  claim identical(result.store, @store) and result.key == @key and result.name == @request.name

  Shelf { store: @store, key: @key, name: @request.name }
}

// Where this call works if it builds.
pub fn Call.work_area(self) -> WorkArea {
  claim identical(result.store, @store) and result.name == @request.name

  WorkArea { store: @store, name: @request.name }
}

// Whether each of these workshops is that of this call's parent, or of a build around its parent.
pub fn Call.is_within(self, workshop_ids: [Text]) -> Bool {
  claim result == every id in workshop_ids {
    @parent?.workshop is some(own) and (id == own.id or own.around.has(id))
  }

  within = @parent?.workshop?.ids_within() else []
  workshop_ids.all(id => within.has(id))
}
