// How the whole site is cooling, as it's fitted at one minute.
import ./cooling { Cooling }
import ./night { Night }
import ./stirring { Stirring }
import ./units { Minute }

pub data Weather {
  now: Minute,
  night: Night,
  stirring: Stirring,
  cooling: Cooling,
  // The bud sensors that are stuck or ahead.
  distrusted: Set<Text> = Set(),
}
