/* The caretakers' snow module. It needs only the C standard library.
 *
 * The squares of a yard are numbered from 0 in reading order. A table has a row for each patch of
 * snow and a column for each pile, so an entry is at [patch * pile_count + pile].
 */
#ifndef SNOW_H
#define SNOW_H

#include <stdbool.h>
#include <stddef.h>
#include <stdint.h>

#define SNOW_NO_WAY (-1)

/* Fills the table `distances` with the fewest steps from each patch to each pile, or SNOW_NO_WAY.
 * A step goes up, down, left or right, to a square whose entry in `blocked` is 0.
 *
 * `patches` and `piles` hold the numbers of squares. A blocked one has no way to anywhere.
 * Returns false if memory runs out.
 */
bool snow_measure(const uint8_t *blocked, size_t width, size_t height,
                  const int64_t *patches, size_t patch_count,
                  const int64_t *piles, size_t pile_count, int64_t *distances);

/* Sends each patch in turn to the nearest pile with room, and what doesn't fit to the next nearest.
 * A tie goes to the earlier pile.
 *
 * Fills the table `sent`, and takes those units off `snow` and `room`. What's left in `snow` has to
 * be hauled away.
 */
void snow_send_nearest(const int64_t *distances, int64_t *snow, size_t patch_count,
                       int64_t *room, size_t pile_count, int64_t *sent);

#endif
