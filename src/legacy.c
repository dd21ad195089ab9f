// The C side of legacy.stet.
// files: legacy
// cc: -Ilegacy legacy/marker_log.c
#include <stdlib.h>
#include "marker_log.h"
#include "stet.h"

struct MarkerLog {
  struct marker_log log;
};

static MarkerLog *legacy_MarkerLog_open(void) {
  MarkerLog *self = calloc(1, sizeof *self);
  if (!self) abort();
  return self;
}

static void legacy_free_MarkerLog(MarkerLog *self) {
  marker_log_clear(&self->log);
  free(self);
}

static StetOutcome legacy_MarkerLog_record(MarkerLog *self, ChangeList samples,
                                           StetOutcome ok(void)) {
  for (size_t i = 0; i < samples.size; i++) {
    switch (marker_log_record(&self->log, samples.data[i].time, samples.data[i].state)) {
      case MARKER_OK: break;
      case MARKER_NOT_LATER: return fail_with_NotLater((NotLater){.index = (int64_t)i});
      case MARKER_NO_MEMORY: return stet_fail("the marker log ran out of memory");
    }
  }

  return ok();
}

static ChangeList legacy_MarkerLog_changes(MarkerLog *self) {
  ChangeList changes = {0};
  for (size_t i = 0; i < self->log.count; i++) {
    struct marker_change change = self->log.changes[i];
    stet_push(&changes, (Change){.time = change.time_ms, .state = change.state});
  }

  return changes;
}

static EventList legacy_MarkerLog_events(MarkerLog *self) {
  EventList events = {0};
  struct marker_change event;
  for (size_t cursor = 0; marker_log_next_event(&self->log, &cursor, &event);) {
    stet_push(&events, (Event){.time = event.time_ms, .code = event.state});
  }

  return events;
}
