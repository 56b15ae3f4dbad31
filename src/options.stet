// What the archivist has said about how to check her register.
import ./order { DayCount, Leeway }
import ./period { XRule }

// `within` is how soon she expects a burial, if she has said.
pub data Options { leeway: Leeway?, x_rule: XRule, within: DayCount? }
