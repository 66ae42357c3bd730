From the 2023 roll.
