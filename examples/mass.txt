# Each line reads "reference -> the instrument that was calibrated from it".
national/kilogram -> north/weights
national/kilogram -> south/weights

# Two paths merge at the pharmacy's balance.
north/weights -> pharmacy/balance
south/weights -> pharmacy/balance
pharmacy/balance -> pharmacy/pipette

# North and south calibrate each other, in a loop.
north/weights -> south/comparator
south/comparator -> north/weights

# One path leads back to the originating lab.
south/comparator -> national/check-weight

# The thermometer and the oven probe don't trace back to the kilogram.
national/thermometer -> bakery/oven-probe
national/thermometer -> pharmacy/pipette
