// Answers the port in ratios.stet with the table module in legacy/.
// files: legacy
// cc: -Ilegacy legacy/ratio_table.c -lm
#include <dirent.h>
#include <errno.h>
#include <stdio.h>
#include <stdlib.h>
#include <string.h>
#include <unistd.h>
#include "ratio_table.h"
#include "stet.h"

static const char suffix[] = ".ratios";

typedef struct {
  char *amine;
  struct ratio_table table;
} Entry;

// Nothing changes this once it's loaded, so threads can share it without a lock.
struct Tables {
  Entry *entries;
  size_t count;
};

static void ratios_free_Tables(Tables *self) {
  for (size_t i = 0; i < self->count; i++) {
    free(self->entries[i].amine);
    ratio_table_free(&self->entries[i].table);
  }
  free(self->entries);
  free(self);
}

static int is_table_file(const struct dirent *file) {
  const char *dot = strrchr(file->d_name, '.');
  return file->d_name[0] != '.' && dot && strcmp(dot, suffix) == 0;
}

static StetOutcome add_table(Tables *tables, Text folder, const char *file_name) {
  char *path = stet_allocate(folder.size + strlen(file_name) + 2);
  sprintf(path, "%s/%s", folder.data, file_name);

  Entry *entry = &tables->entries[tables->count];
  struct ratio_error error;
  if (ratio_table_load(&entry->table, path, &error) != 0) {
    if (error.line == 0) return stet_fail("%s: %s", file_name, error.reason);
    return stet_fail("%s: line %zu: %s", file_name, error.line, error.reason);
  }

  entry->amine = strndup(file_name, strlen(file_name) - strlen(suffix));
  if (!entry->amine) abort();
  tables->count++;
  return (StetOutcome){.is_ok = true};
}

static StetOutcome ratios_Tables_load(Text folder, StetOutcome ok(Tables *result)) {
  struct dirent **files;
  int file_count = scandir(folder.data, &files, is_table_file, alphasort);
  if (file_count < 0) return stet_fail("%s", strerror(errno));

  Tables *tables = calloc(1, sizeof *tables);
  if (!tables || !(tables->entries = calloc((size_t)file_count + 1, sizeof(Entry)))) abort();

  StetOutcome outcome = {.is_ok = true};
  for (int i = 0; i < file_count; i++) {
    if (outcome.is_ok) outcome = add_table(tables, folder, files[i]->d_name);
    free(files[i]);
  }
  free(files);

  if (outcome.is_ok) return ok(tables);
  ratios_free_Tables(tables);
  return outcome;
}

static const struct ratio_table *find_table(const Tables *tables, Text amine) {
  for (size_t i = 0; i < tables->count; i++) {
    const Entry *entry = &tables->entries[i];
    if (strlen(entry->amine) == amine.size && memcmp(entry->amine, amine.data, amine.size) == 0)
      return &entry->table;
  }
  return NULL;
}

static BoundsOrNone ratios_Tables_bounds(Tables *self, Text amine) {
  const struct ratio_table *table = find_table(self, amine);
  if (!table) return (BoundsOrNone){.is_some = false};

  Bounds bounds = {
      .low_kpa = table->rows[0].kpa,
      .high_kpa = table->rows[table->row_count - 1].kpa,
      .least_ratio = table->least_ratio,
      .greatest_ratio = table->greatest_ratio,
  };
  return (BoundsOrNone){.is_some = true, .value = bounds};
}

static F64List ratios_Tables_ratios(Tables *self, Text amine, F64Slice pressures, Bounds bounds) {
  (void)bounds;

  // The table can be gone if the files were loaded again since the caller got its bounds. The port's
  // guard then refuses the empty answer.
  const struct ratio_table *table = find_table(self, amine);
  F64List ratios = {0};
  for (size_t i = 0; table && i < pressures.size; i++)
    stet_push(&ratios, ratio_table_at(table, pressures.data[i]));
  return ratios;
}

static void ratios_end_process(void) { _exit(0); }
