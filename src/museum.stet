// The museum's objects.
import server/store
import ./players { PlayerName }
import ./refusal { Refusal }
import ./words { ObjectName }

const max_objects = 1_000
const max_objects_per_donor = 100

pub data Exhibit { donor: PlayerName }

pub type Museum {
  pub readonly objects: store.Table<ObjectName, Exhibit> = store.Table(max_rows: max_objects),
}

pub Museum is store.Tables

pub fn Museum.new() -> Museum { Museum {} }

// In alphabetical order.
pub fn Museum.object_names(self) -> List<ObjectName> { @objects.all().keys() }

pub fn Museum.add(edit self, name: ObjectName, donor: PlayerName) {
  if @objects.has(name) { fail Refusal.object_exists }
  if @objects.size() >= max_objects { fail Refusal.museum_full }
  donated = @objects.all().values().count(exhibit => exhibit.donor == donor)
  if donated >= max_objects_per_donor { fail Refusal.too_many_donations }
  @objects.insert(name, Exhibit { donor })
}
