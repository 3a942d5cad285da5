// The C side of old_module.stet, which passes each call on to the caretakers' module.
// files: old
// cc: -Iold old/snow.c
#include "snow.h"
#include "stet.h"
#include <stdlib.h>

static IntList new_table(size_t patch_count, size_t pile_count) {
  size_t size = patch_count * pile_count;
  return (IntList){.data = stet_allocate(size * sizeof(int64_t)), .size = size};
}

static IntList old_module_measure(Bytes blocked, int64_t width, IntSlice patches, IntSlice piles) {
  IntList distances = new_table(patches.size, piles.size);
  bool has_memory = snow_measure(blocked.data, width, blocked.size / width, patches.data,
                                 patches.size, piles.data, piles.size, distances.data);
  if (!has_memory) abort();
  return distances;
}
