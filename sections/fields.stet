import ../envelope { Section }

// Every field of a vCPU, with the version of its section that added it. The id is in the header,
// which the general section's tag covers. `fs` and `gs` don't include their bases.
pub table Field  | section: Section | added_in: u16 {
  id             | :general         | 1
  registers      | :general         | 1
  rip            | :general         | 1
  rflags         | :general         | 1
  fs_base        | :general         | 2
  gs_base        | :general         | 2
  kernel_gs_base | :general         | 2
  cs             | :general         | 3
  ds             | :general         | 3
  es             | :general         | 3
  fs             | :general         | 3
  gs             | :general         | 3
  ss             | :general         | 3
  tr             | :general         | 3
  ldtr           | :general         | 3
  run_state      | :general         | 3
  cr0            | :control         | 1
  cr2            | :control         | 1
  cr3            | :control         | 1
  cr4            | :control         | 1
  cr8            | :control         | 1
  efer           | :control         | 1
  pat            | :control         | 2
  xcr0           | :control         | 3
  pkru           | :control         | 3
  gdtr           | :control         | 4
  idtr           | :control         | 4
  dr0            | :control         | 4
  dr1            | :control         | 4
  dr2            | :control         | 4
  dr3            | :control         | 4
  dr6            | :control         | 4
  dr7            | :control         | 4
  msrs           | :control         | 4
  xmm            | :vector          | 1
  mxcsr          | :vector          | 2
  ymm_high       | :vector          | 3
  x87            | :vector          | 4
  tsc            | :timer           | 1
  tsc_khz        | :timer           | 1
  tsc_deadline   | :timer           | 2
  tsc_aux        | :timer           | 2
}
