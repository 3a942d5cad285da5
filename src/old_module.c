// The C side of old_module.stet, which passes each call on to the caretakers' module.
// files: old
// cc: -Iold old/snow.c
#include "snow.h"
#include "stet.h"
#include <stdlib.h>

static IntList new_table(size_t patch_count, size_t pile_count) {
  size_t size = patch_count * pile_count;
  return (IntList){.data = stet_allocate(size * sizeof(int64_t)), .size = size};
}

static IntList old_module_measure(Bytes blocked, int64_t width, IntSlice patches, IntSlice piles) {
  IntList distances = new_table(patches.size, piles.size);
  bool has_memory = snow_measure(blocked.data, width, blocked.size / width, patches.data,
                                 patches.size, piles.data, piles.size, distances.data);
  if (!has_memory) abort();
  return distances;
}

// The module counts down its inputs, and the arguments aren't ours to change.
static int64_t *scratch_copy(IntSlice numbers) {
  IntList copy = {0};
  stet_append(&copy, numbers.data, numbers.size);
  return copy.data;
}

static IntList old_module_send_nearest(IntSlice distances, IntSlice snow, IntSlice room) {
  IntList sent = new_table(snow.size, room.size);
  snow_send_nearest(distances.data, scratch_copy(snow), snow.size, scratch_copy(room), room.size,
                    sent.data);
  return sent;
}
