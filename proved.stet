// Laws that involve several of the package's calls. Each part has the laws on one subject, and then
// their lemmas. A lemma called `a_settles_b` says that only one b goes with each a.

part laws/loading, laws/saved_fields, laws/rolling_back, laws/secret

import ./envelope { body_at, end, start, tag_matches, version_at }
import ./sections/control
import ./sections/general
import ./sections/timer
import ./sections/vector
import ./vcpusnap { Control, Field, General, HostSecret, Section, Timer, Vcpu, Vector, Versions }
import ./vcpusnap { current_versions, load, power_on, save, saved_fields, upgrade, versions }
import ./vcpusnap { Refusal, WouldLoseState, roll_back }
import ./vcpusnap { body, holds, is_upgraded_from, origins_of, previous_versions, version, write }

// Whether two snapshots have the same id, and the same version and body in each section.
spec fn have_same_contents(one: [u8], two: [u8]) -> Bool {
  one.le32(4) == two.le32(4) and every section: Section {
    version(one, section) == version(two, section) and body(one, section) == body(two, section)
  }
}
