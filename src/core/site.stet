// The places that a pass can open.
import json { Json }
import ./names { Name }

pub type Kind = venue | training_hall | housing
pub data Site is Json { name: Name, kind: Kind }
