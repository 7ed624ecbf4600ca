// The roster's tables.
import server/store
import ./names { Name }
import ./staffing { Officer }

pub type Roster { pub readonly officers: store.Table<Name, Officer> = store.Table() }
pub Roster is store.Tables

pub fn Roster.new() -> Roster { Roster {} }

pub fn Roster.set_officer(edit self, name: Name, officer: Officer) { @officers.put(name, officer) }
