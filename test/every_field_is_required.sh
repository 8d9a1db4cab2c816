#!/bin/sh
# Checks that a caller can't leave out any field of a vCPU. Only the compiler can say that, so this
# imports the package into a new project, in both of the ways that README.md gives. It starts in the
# package's folder.
set -eu
. test/lib/scratch.sh

# Checks a caller that imports $type from $1, takes one apart into the fields $2, and builds another
# from the fields $3.
compiles() {
  cat > caller.stet <<END
import $1 { $type }

pub fn rebuilt(state: $type) -> $type {
  $type { $2 } = state
  $type { $3 }
}
END
  stet check caller.stet > check.log 2>&1
}

# Expects a caller that imports $type from $1 and leaves out $field to be told that $2 is missing.
is_rejected() {
  others=$(for name in $fields; do [ "$name" = "$field" ] || printf '%s, ' "$name"; done)
  if compiles "$1" "$others .." "$others"; then
    fail "A caller can leave out $type.$field, so a value would be saved that it didn't give."
  fi

  grep -q "^caller.stet:.*error: missing-field: .* is missing $2\." check.log ||
    fail "Expected the error to say that $2 is missing: $(cat check.log)"
}

# Takes a type's name, and then all of its fields.
requires() {
  type=$1
  shift
  fields=$*
  named="${named:-} $fields"

  # A pattern has to name every field, even one with a default, so this fails if one is added.
  all=$(printf '%s, ' "$@")
  compiles vcpusnap "$all" "$all" ||
    fail "This script has to list every field of $type: $(cat check.log)"

  for field in $fields; do
    is_rejected vcpusnap "\`$field\`"

    # The compiler's errors don't name the fields of a package that `stet add` installed.
    is_rejected local/vcpusnap 'a field that has no default'
  done
}

cd "$project"
add_package
make_package_folder
for file in vcpusnap.stet encoding.stet specs.stet envelope.stet host_secret.stet sections; do
  cp -R "$package/$file" vcpusnap
done

requires Vcpu id general control vector timer
named=
requires General registers rip rflags fs_base gs_base kernel_gs_base \
  cs ds es fs gs ss tr ldtr run_state
requires Control cr0 cr2 cr3 cr4 cr8 efer pat xcr0 pkru gdtr idtr dr0 dr1 dr2 dr3 dr6 dr7 msrs
requires Vector xmm mxcsr ymm_high x87
requires Timer tsc tsc_khz tsc_deadline tsc_aux

# `saved_fields` has to tell of each of those, and a match has to name every case.
cases=$(for name in $named; do printf ' | :%s' "$name"; done)
cat > caller.stet <<END
import vcpusnap { Field }

pub fn is_listed(field: Field) -> Bool { match field { :id$cases => true } }
END
stet check caller.stet > check.log 2>&1 || fail "Field has to list every field: $(cat check.log)"

requires Segment selector base limit attributes
requires SegmentWithoutBase selector limit attributes
requires DescriptorTable base limit
requires X87 st control_word status_word last_opcode abridged_tag instruction_pointer data_pointer
requires X87Register sign_and_exponent significand
requires Msr index value
