Only files that end in .ratios are tables.
