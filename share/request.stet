// A request for someone to take a line on a session.
import json { Json }
import ./duty { Duty }

// It's for cover if it has the id of the person who is on that line, and otherwise for help.
pub data Request { duty: Duty, cover_for: Text? = none }

pub Request is Json
