#ifndef EQUAL_SHARE_H
#define EQUAL_SHARE_H

#include <stdbool.h>
#include <stddef.h>
#include <stdint.h>

struct video_stream {
  bool is_visible;
  const uint32_t *level_kbps;  // Lowest first.
  size_t level_count;
  uint32_t quality;  // The answer: 0 for no video, or 1 for the lowest level, and so on.
};

// Gives each visible stream an equal share of the bandwidth that's left after audio, and sets its
// quality to the highest level that fits in that share.
void equal_share(uint32_t bandwidth_kbps, uint32_t audio_kbps, struct video_stream *streams,
                 size_t stream_count);

#endif
