/* Tables of an amine's distribution ratio by pressure.
 *
 * Each row of a table's file is an absolute pressure in kPa and a ratio, with spaces between them.
 * Pressures rise from row to row. A # starts a comment. Every line ends with a newline.
 */
#ifndef RATIO_TABLE_H
#define RATIO_TABLE_H

#include <stddef.h>
#include <stdio.h>

struct ratio_row {
  double kpa;
  double ratio;
};

struct ratio_table {
  struct ratio_row *rows; /* There are at least two. */
  size_t row_count;
  double least_ratio;
  double greatest_ratio;
};

struct ratio_error {
  size_t line; /* This is 0 if the fault is in no one line. */
  const char *reason;
};

/* Returns 0 on success. Otherwise returns -1, fills in the error and leaves nothing to free.
 * Either way, the file is the caller's to close. */
int ratio_table_load(struct ratio_table *table, FILE *file, struct ratio_error *error);

/* Interpolates linearly. The pressure has to lie between the first row's and the last row's. */
double ratio_table_at(const struct ratio_table *table, double kpa);

void ratio_table_free(struct ratio_table *table);

#endif
