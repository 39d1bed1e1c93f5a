// The rows of a table that lists every colony by seat, and draws its own cells.
import fields
import ../colonies { Colony }

pub data ColonyRow { colony: Colony }
pub ColonyRow is fields.Fields

pub const colony_rows = Colony.all.map(colony => ColonyRow { colony })
