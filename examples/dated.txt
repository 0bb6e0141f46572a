national/kilogram -> east/weights on 2026-02-28
national/kilogram -> south/weights on 2026-06-10
south/weights -> dairy/scale on 2026-06-09
south/weights -> mill/scale on 2026-07-01
mill/scale -> mill/hopper
