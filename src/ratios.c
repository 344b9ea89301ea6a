// Answers the port in ratios.stet with the table module in legacy/.
// files: legacy src/watchdog.c
// cc: -Ilegacy legacy/ratio_table.c src/watchdog.c -lm -lrt -pthread
#include <dirent.h>
#include <errno.h>
#include <stdatomic.h>
#include <stdio.h>
#include <stdlib.h>
#include <string.h>
#include <unistd.h>
#include "ratio_table.h"
#include "stet.h"

static const char suffix[] = ".ratios";

typedef struct {
  char *amine;
  struct ratio_table table;
} Entry;

typedef struct {
  Entry *entries;
  size_t count;
} Entries;

// `loaded` is set once and then never changes, so threads can share it without a lock.
struct Tables {
  char *folder;
  _Atomic(Entries *) loaded;
};

static void free_entries(Entries *list) {
  if (!list) return;
  for (size_t i = 0; i < list->count; i++) {
    free(list->entries[i].amine);
    ratio_table_free(&list->entries[i].table);
  }
  free(list->entries);
  free(list);
}

static Tables *ratios_Tables_open(Text folder) {
  Tables *tables = calloc(1, sizeof *tables);
  if (!tables || !(tables->folder = strndup(folder.data, folder.size))) abort();
  return tables;
}

static void ratios_free_Tables(Tables *self) {
  free_entries(self->loaded);
  free(self->folder);
  free(self);
}

static int is_table_file(const struct dirent *file) {
  const char *dot = strrchr(file->d_name, '.');
  return file->d_name[0] != '.' && dot && strcmp(dot, suffix) == 0;
}

static StetOutcome add_table(Entries *list, const char *folder, const char *file_name) {
  char *path = stet_allocate(strlen(folder) + strlen(file_name) + 2);
  sprintf(path, "%s/%s", folder, file_name);

  Entry *entry = &list->entries[list->count];
  struct ratio_error error;
  if (ratio_table_load(&entry->table, path, &error) != 0) {
    if (error.line == 0) return stet_fail("%s: %s", file_name, error.reason);
    return stet_fail("%s: line %zu: %s", file_name, error.line, error.reason);
  }

  entry->amine = strndup(file_name, strlen(file_name) - strlen(suffix));
  if (!entry->amine) abort();
  list->count++;
  return (StetOutcome){.is_ok = true};
}

static StetOutcome ratios_Tables_load(Tables *self, StetOutcome ok(bool was_read)) {
  if (self->loaded) return ok(false);

  struct dirent **files;
  int file_count = scandir(self->folder, &files, is_table_file, alphasort);
  if (file_count < 0) return stet_fail("%s", strerror(errno));

  Entries *list = calloc(1, sizeof *list);
  if (!list || !(list->entries = calloc((size_t)file_count + 1, sizeof(Entry)))) abort();

  StetOutcome outcome = {.is_ok = true};
  for (int i = 0; i < file_count; i++) {
    if (outcome.is_ok) outcome = add_table(list, self->folder, files[i]->d_name);
    free(files[i]);
  }
  free(files);

  // A load that timed out may still be running, and the first to finish wins.
  Entries *unset = NULL;
  if (!outcome.is_ok || !atomic_compare_exchange_strong(&self->loaded, &unset, list))
    free_entries(list);
  return outcome.is_ok ? ok(true) : outcome;
}

static const struct ratio_table *find_table(Tables *tables, Text amine) {
  const Entries *list = tables->loaded;
  for (size_t i = 0; list && i < list->count; i++) {
    const Entry *entry = &list->entries[i];
    if (strlen(entry->amine) == amine.size && memcmp(entry->amine, amine.data, amine.size) == 0)
      return &entry->table;
  }
  return NULL;
}

static StetOutcome ratios_Tables_bounds(Tables *self, Text amine, StetOutcome ok(BoundsOrNone result)) {
  if (!self->loaded) return stet_fail("the tables aren't loaded");

  const struct ratio_table *table = find_table(self, amine);
  if (!table) return ok((BoundsOrNone){.is_some = false});

  Bounds bounds = {
      .low_kpa = table->rows[0].kpa,
      .high_kpa = table->rows[table->row_count - 1].kpa,
      .least_ratio = table->least_ratio,
      .greatest_ratio = table->greatest_ratio,
  };
  return ok((BoundsOrNone){.is_some = true, .value = bounds});
}

static F64List ratios_Tables_ratios(Tables *self, Text amine, F64Slice pressures, Bounds bounds) {
  (void)bounds;

  // The table is gone if the module has crashed since the caller got its bounds. The port's guard
  // then refuses the empty answer.
  const struct ratio_table *table = find_table(self, amine);
  F64List ratios = {0};
  for (size_t i = 0; table && i < pressures.size; i++)
    stet_push(&ratios, ratio_table_at(table, pressures.data[i]));
  return ratios;
}

static void ratios_end_process(void) { _exit(0); }
