/* Stores the changes on eight marker wires, and reads each change as an event. */
#ifndef MARKER_LOG_H
#define MARKER_LOG_H

#include <stdbool.h>
#include <stddef.h>
#include <stdint.h>

struct marker_change {
  int64_t time_ms;
  uint8_t state;
};

/* A log that's all zeros is empty, and its wires are low. */
struct marker_log {
  struct marker_change *changes;
  size_t count, capacity;
  bool has_sample;
  int64_t last_sample_ms;
};

enum marker_status { MARKER_OK, MARKER_NOT_LATER, MARKER_NO_MEMORY };

/* Takes a sample of the wires, and stores it if they've changed. A failure changes nothing. */
enum marker_status marker_log_record(struct marker_log *log, int64_t time_ms, uint8_t state);

/* Reads the next event at or after *cursor, which starts at 0. Returns false if there's none.
   Any change that leaves a wire high is an event, so overlapping pulses are misread. */
bool marker_log_next_event(const struct marker_log *log, size_t *cursor,
                           struct marker_change *event);

/* Frees the log's memory, and leaves it empty. */
void marker_log_clear(struct marker_log *log);

#endif
