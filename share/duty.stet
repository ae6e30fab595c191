// The roles that a volunteer can take in a session, and how many lines the form has for each.
import json { Json }

pub table Duty | lines: Int | title: Str    | noun: Str {
  keyholder    | 1          | "Keyholder"   | "keyholder"
  desk         | 2          | "Desk helper" | "desk helper"
  trainee      | 1          | "Trainee"     | "trainee"
}

pub Duty is Json
