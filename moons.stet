// Steps a small planetary system under mutual gravity, for a planetarium's C program.
