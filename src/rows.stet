// A record as a file gave it, before it's known to belong in the zone.
import ./names { Name }
import ./places { Place }
import ./records { Record }

pub data Row { place: Place, owner: Name, record: Record }

pub fn Row.is_soa(self) -> Bool { @record.kind() == records.soa }
