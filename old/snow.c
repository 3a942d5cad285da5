#include "snow.h"

#include <stdlib.h>

/* A breadth-first search. Each square joins the queue at most once. */
struct search {
  const uint8_t *blocked;
  size_t width, area;
  int64_t *steps;
  size_t *queue, queued;
};

static void reach(struct search *search, size_t square, int64_t steps) {
  if (search->blocked[square] || search->steps[square] != SNOW_NO_WAY) return;
  search->steps[square] = steps;
  search->queue[search->queued++] = square;
}

static void search_from(struct search *search, size_t start) {
  size_t width = search->width;
  for (size_t square = 0; square < search->area; square++) search->steps[square] = SNOW_NO_WAY;
  search->queued = 0;
  reach(search, start, 0);

  for (size_t next = 0; next < search->queued; next++) {
    size_t square = search->queue[next];
    int64_t steps = search->steps[square] + 1;
    if (square >= width) reach(search, square - width, steps);
    if (square + width < search->area) reach(search, square + width, steps);
    if (square % width > 0) reach(search, square - 1, steps);
    if (square % width < width - 1) reach(search, square + 1, steps);
  }
}

bool snow_measure(const uint8_t *blocked, size_t width, size_t height,
                  const int64_t *patches, size_t patch_count,
                  const int64_t *piles, size_t pile_count, int64_t *distances) {
  if (patch_count == 0 || pile_count == 0) return true;

  struct search search = {.blocked = blocked, .width = width, .area = width * height};
  search.steps = calloc(search.area, sizeof *search.steps);
  search.queue = calloc(search.area, sizeof *search.queue);
  bool has_memory = search.steps && search.queue;

  for (size_t pile = 0; has_memory && pile < pile_count; pile++) {
    search_from(&search, (size_t)piles[pile]);
    for (size_t patch = 0; patch < patch_count; patch++) {
      distances[patch * pile_count + pile] = search.steps[patches[patch]];
    }
  }

  free(search.steps);
  free(search.queue);
  return has_memory;
}

/* Returns pile_count if every pile is full or out of reach. */
static size_t nearest_with_room(const int64_t *distances, const int64_t *room, size_t pile_count) {
  size_t nearest = pile_count;
  for (size_t pile = 0; pile < pile_count; pile++) {
    if (room[pile] <= 0 || distances[pile] == SNOW_NO_WAY) continue;
    if (nearest == pile_count || distances[pile] < distances[nearest]) nearest = pile;
  }
  return nearest;
}

void snow_send_nearest(const int64_t *distances, int64_t *snow, size_t patch_count,
                       int64_t *room, size_t pile_count, int64_t *sent) {
  if (pile_count == 0) return;

  for (size_t patch = 0; patch < patch_count; patch++) {
    size_t row = patch * pile_count;
    for (size_t pile = 0; pile < pile_count; pile++) sent[row + pile] = 0;

    while (snow[patch] > 0) {
      size_t pile = nearest_with_room(distances + row, room, pile_count);
      if (pile == pile_count) break;

      int64_t units = snow[patch] < room[pile] ? snow[patch] : room[pile];
      sent[row + pile] = units;
      snow[patch] -= units;
      room[pile] -= units;
    }
  }
}
