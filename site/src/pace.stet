// How quickly the ibex climbs. Only its rest on each ledge differs.
import json { Json }

pub table Pace | label: Str | time_on_ledge: Duration {
  gentle       | "Gentle"   | 1100ms
  steady       | "Steady"   | 600ms
  brisk        | "Brisk"    | 300ms
}

pub Pace is Json
