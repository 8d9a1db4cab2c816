// Telling the fields that were saved from those that an upgrade filled in.
import vcpusnap { Field, HostSecret, load, power_on, save, saved_fields, upgrade }
import ./golden { saved_by_v1, saved_by_v3 }
import ./outcome { refusal }
import ./plain { all_versions, key, parts, sample, tagged }

const new_fields: List<Field> = [
  :cs,
  :ds,
  :es,
  :fs,
  :gs,
  :ss,
  :tr,
  :ldtr,
  :run_state,
  :gdtr,
  :idtr,
  :dr0,
  :dr1,
  :dr2,
  :dr3,
  :dr6,
  :dr7,
  :msrs,
  :x87,
]

fn never_saved(snapshot: [u8]) -> Set<Field> {
  saved = saved_fields(snapshot, HostSecret(key))
  Set.of(Field.all.filter(field => not saved.has(field)))
}

fn new_fields_and(others: [Field]) -> Set<Field> { Set.of(new_fields + others) }

test "the previous release's snapshot lacks just the new fields, and keeps its FS and GS bases" {
  expect never_saved(saved_by_v3) == Set.of(new_fields)

  vcpu = load(saved_by_v3, HostSecret(key))
  expect (vcpu.general.fs_base, vcpu.general.gs_base) == (0x7f00_1234_5740, 0xffff_8881_0000_0000)
  expect vcpu.general.run_state == :running and vcpu.general.cs.selector == 0xf000
  expect vcpu.control.msrs.entries().is_empty() and vcpu.control.dr6 == 0xffff_0ff0
  expect vcpu.vector.x87.control_word == 0x037f
}

test "a version 1 snapshot lacks ten more, until it's loaded and saved" {
  host = HostSecret(key)
  lacking = new_fields_and([
    :fs_base,
    :gs_base,
    :kernel_gs_base,
    :pat,
    :xcr0,
    :pkru,
    :mxcsr,
    :ymm_high,
    :tsc_deadline,
    :tsc_aux,
  ])

  vcpu = load(saved_by_v1, host)
  upgraded = upgrade(saved_by_v1, host)
  saved_again = save(vcpu, host)
  expect never_saved(saved_by_v1) == lacking
  expect never_saved(upgraded) == lacking
  expect upgrade(upgraded, host) == upgraded
  expect never_saved(saved_again).is_empty()
  expect load(upgraded, host) == vcpu and load(saved_again, host) == vcpu
}

test "an old value that equals its power-on value was still saved" {
  var vcpu = sample()
  (vcpu.control.pat, vcpu.general.fs_base) = (0x0007_0406_0007_0406, 0)
  snapshot = tagged(3, parts(vcpu, [2, 2, 3, 1]))
  lacking = new_fields_and([:xcr0, :pkru, :tsc_deadline, :tsc_aux])
  expect never_saved(snapshot) == lacking
  expect never_saved(upgrade(snapshot, HostSecret(key))) == lacking
}

test "a CPU that hasn't run is saved with every field" {
  host = HostSecret(key)
  snapshot = save(power_on(0, 1), host)
  expect never_saved(snapshot).is_empty()
  expect upgrade(snapshot, host) == snapshot
}

test "upgrading any mix of versions keeps the answer" {
  snapshot = tagged(3, parts(sample(), each(all_versions())))
  expect never_saved(upgrade(snapshot, HostSecret(key))) == never_saved(snapshot)
}

test "flipping any one bit of an upgraded snapshot gets the refusal that loading gives" {
  host = HostSecret(key)
  var snapshot = upgrade(saved_by_v1, host)
  bit = u8(1) << each(0..8)
  for at in 0..snapshot.size {
    snapshot[at] ^= bit
    expected = refusal(() => load(snapshot, host))
    expect expected is not none
    expect refusal(() => saved_fields(snapshot, host)) == expected
    snapshot[at] ^= bit
  }
}
