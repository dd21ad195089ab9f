#include "marker_log.h"

#include <stdlib.h>

static bool make_room(struct marker_log *log) {
  if (log->count < log->capacity) return true;
  if (log->capacity > SIZE_MAX / 2 / sizeof *log->changes) return false;

  size_t capacity = log->capacity ? log->capacity * 2 : 256;
  struct marker_change *changes = realloc(log->changes, capacity * sizeof *changes);
  if (!changes) return false;

  log->changes = changes;
  log->capacity = capacity;
  return true;
}

enum marker_status marker_log_record(struct marker_log *log, int64_t time_ms, uint8_t state) {
  if (log->has_sample && time_ms <= log->last_sample_ms) return MARKER_NOT_LATER;

  uint8_t previous = log->count ? log->changes[log->count - 1].state : 0;
  if (state != previous) {
    if (!make_room(log)) return MARKER_NO_MEMORY;
    log->changes[log->count++] = (struct marker_change){time_ms, state};
  }

  log->has_sample = true;
  log->last_sample_ms = time_ms;
  return MARKER_OK;
}

bool marker_log_next_event(const struct marker_log *log, size_t *cursor,
                           struct marker_change *event) {
  while (*cursor < log->count) {
    struct marker_change change = log->changes[(*cursor)++];
    if (change.state != 0) {
      *event = change;
      return true;
    }
  }

  return false;
}

void marker_log_clear(struct marker_log *log) {
  free(log->changes);
  *log = (struct marker_log){0};
}
