# Thirsty Vines from Above

A library that scores each vine in aerial images for water stress. SPEC.md describes it.
