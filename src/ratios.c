// Answers the port in ratios.stet with the table module in legacy/.
// files: legacy src/watchdog.c
// cc: -Ilegacy legacy/ratio_table.c src/watchdog.c -lm -lrt -pthread
#include <pthread.h>
#include <stdio.h>
#include <stdlib.h>
#include <string.h>
#include <unistd.h>
#include "ratio_table.h"
#include "stet.h"

typedef struct {
  char *amine;
  struct ratio_table table;
} Entry;

// A call that timed out may still be running when the next arrives, so each holds `lock`.
struct Tables {
  pthread_mutex_t lock;
  Entry *entries;  // This is NULL unless the tables are loaded.
  size_t count;
};

static void unload(Tables *tables) {
  for (size_t i = 0; i < tables->count; i++) {
    free(tables->entries[i].amine);
    ratio_table_free(&tables->entries[i].table);
  }
  free(tables->entries);
  tables->entries = NULL;
  tables->count = 0;
}

static Tables *ratios_Tables_open(void) {
  Tables *tables = calloc(1, sizeof *tables);
  if (!tables || pthread_mutex_init(&tables->lock, NULL) != 0) abort();
  return tables;
}

static void ratios_free_Tables(Tables *self) {
  unload(self);
  pthread_mutex_destroy(&self->lock);
  free(self);
}

static StetOutcome add_table(Tables *tables, TableFile file) {
  FILE *stream = fmemopen((void *)file.contents.data, file.contents.size, "r");
  if (!stream) abort();

  Entry *entry = &tables->entries[tables->count];
  struct ratio_error error;
  int status = ratio_table_load(&entry->table, stream, &error);
  fclose(stream);
  if (status != 0) {
    if (error.line == 0) return stet_fail("%s.ratios: %s", file.amine.data, error.reason);
    return stet_fail("%s.ratios: line %zu: %s", file.amine.data, error.line, error.reason);
  }

  entry->amine = strndup(file.amine.data, file.amine.size);
  if (!entry->amine) abort();
  tables->count++;
  return (StetOutcome){.is_ok = true};
}

static StetOutcome ratios_Tables_load(Tables *self, TableFileList files, StetOutcome ok(void)) {
  pthread_mutex_lock(&self->lock);
  unload(self);
  if (!(self->entries = calloc(files.size + 1, sizeof(Entry)))) abort();

  StetOutcome outcome = {.is_ok = true};
  for (size_t i = 0; outcome.is_ok && i < files.size; i++) outcome = add_table(self, files.data[i]);
  if (!outcome.is_ok) unload(self);
  pthread_mutex_unlock(&self->lock);
  return outcome.is_ok ? ok() : outcome;
}

static const struct ratio_table *find_table(Tables *tables, Text amine) {
  for (size_t i = 0; i < tables->count; i++) {
    const Entry *entry = &tables->entries[i];
    if (strlen(entry->amine) == amine.size && memcmp(entry->amine, amine.data, amine.size) == 0)
      return &entry->table;
  }
  return NULL;
}

static BoundsOrNone bounds_of(const struct ratio_table *table) {
  if (!table) return (BoundsOrNone){.is_some = false};

  Bounds bounds = {
      .low_kpa = table->rows[0].kpa,
      .high_kpa = table->rows[table->row_count - 1].kpa,
      .least_ratio = table->least_ratio,
      .greatest_ratio = table->greatest_ratio,
  };
  return (BoundsOrNone){.is_some = true, .value = bounds};
}

static StetOutcome ratios_Tables_bounds(Tables *self, Text amine, StetOutcome ok(BoundsOrNone result)) {
  pthread_mutex_lock(&self->lock);
  StetOutcome outcome =
      self->entries ? ok(bounds_of(find_table(self, amine))) : stet_fail("the tables aren't loaded");
  pthread_mutex_unlock(&self->lock);
  return outcome;
}

static F64List ratios_Tables_ratios(Tables *self, Text amine, F64Slice pressures, Bounds bounds) {
  (void)bounds;
  pthread_mutex_lock(&self->lock);

  // The table is gone if the module has crashed since the caller got its bounds. The port's guard
  // then refuses the empty answer.
  const struct ratio_table *table = find_table(self, amine);
  F64List ratios = {0};
  for (size_t i = 0; table && i < pressures.size; i++)
    stet_push(&ratios, ratio_table_at(table, pressures.data[i]));
  pthread_mutex_unlock(&self->lock);
  return ratios;
}

static void ratios_end_process(void) { _exit(0); }
