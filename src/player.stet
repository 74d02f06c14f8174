// A licensed player.
import json { Json }
import time
import ./names { Name }
import ./registration { Registration }

pub type Gender = female | male

pub data Person is Json { name: Name, born: time.Date, gender: Gender }

pub data Player { person: Person, registration: Registration }
