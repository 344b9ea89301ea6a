#define _POSIX_C_SOURCE 200809L
#include "ratio_table.h"

#include <ctype.h>
#include <errno.h>
#include <math.h>
#include <stdio.h>
#include <stdlib.h>
#include <string.h>

static const char *skip_spaces(const char *text) {
  while (isspace((unsigned char)*text)) text++;
  return text;
}

/* This and the next two functions return what's wrong, or NULL if nothing is. */
static const char *parse_row(const char *text, struct ratio_row *row) {
  static const char not_a_row[] = "expected a pressure and a ratio";
  char *end;

  row->kpa = strtod(text, &end);
  if (end == text || !isspace((unsigned char)*end)) return not_a_row;
  text = end;
  row->ratio = strtod(text, &end);
  if (end == text || *skip_spaces(end) != '\0') return not_a_row;

  /* These are negated so that NaN fails them too. */
  if (!(row->kpa > 0 && isfinite(row->kpa))) return "the pressure must be a positive number";
  if (!(row->ratio >= 1e-6 && row->ratio <= 1e6)) return "the ratio must be from 0.000001 to 1000000";
  return NULL;
}

static const char *add_row(struct ratio_table *table, size_t *capacity, struct ratio_row row) {
  if (table->row_count > 0 && row.kpa <= table->rows[table->row_count - 1].kpa)
    return "the pressure must be higher than the row before";

  if (table->row_count == *capacity) {
    size_t larger = *capacity * 2 + 16;
    struct ratio_row *rows = realloc(table->rows, larger * sizeof *rows);
    if (!rows) return "out of memory";
    table->rows = rows;
    *capacity = larger;
  }

  table->rows[table->row_count++] = row;
  table->least_ratio = fmin(table->least_ratio, row.ratio);
  table->greatest_ratio = fmax(table->greatest_ratio, row.ratio);
  return NULL;
}

static const char *add_line(struct ratio_table *table, size_t *capacity, char *text, size_t size) {
  if (strlen(text) != size) return "it has a zero byte";

  /* Otherwise a ratio of 16 could be read as 1 from a file that's cut short. */
  if (text[size - 1] != '\n') return "it doesn't end with a newline, so the file may be half written";
  text[strcspn(text, "#")] = '\0';
  if (*skip_spaces(text) == '\0') return NULL;

  struct ratio_row row;
  const char *reason = parse_row(text, &row);
  return reason ? reason : add_row(table, capacity, row);
}

int ratio_table_load(struct ratio_table *table, FILE *file, struct ratio_error *error) {
  *table = (struct ratio_table){.least_ratio = INFINITY, .greatest_ratio = -INFINITY};
  *error = (struct ratio_error){0};

  char *text = NULL;
  size_t text_capacity = 0, row_capacity = 0;
  ssize_t size;
  while (!error->reason && (size = getline(&text, &text_capacity, file)) >= 0) {
    error->line++;
    error->reason = add_line(table, &row_capacity, text, (size_t)size);
  }

  if (!error->reason && !feof(file)) *error = (struct ratio_error){.reason = strerror(errno)};
  if (!error->reason && table->row_count < 2)
    *error = (struct ratio_error){.reason = "a table needs at least two rows"};
  free(text);

  if (!error->reason) return 0;
  ratio_table_free(table);
  return -1;
}

double ratio_table_at(const struct ratio_table *table, double kpa) {
  size_t low = 0, high = table->row_count - 1;
  while (high - low > 1) {
    size_t middle = low + (high - low) / 2;
    if (table->rows[middle].kpa <= kpa) low = middle;
    else high = middle;
  }

  struct ratio_row below = table->rows[low], above = table->rows[high];
  double part = (kpa - below.kpa) / (above.kpa - below.kpa);
  double ratio = (1 - part) * below.ratio + part * above.ratio;

  /* Rounding can put the result a hair outside the two rows' ratios. */
  return fmin(fmax(ratio, fmin(below.ratio, above.ratio)), fmax(below.ratio, above.ratio));
}

void ratio_table_free(struct ratio_table *table) {
  free(table->rows);
  *table = (struct ratio_table){0};
}
