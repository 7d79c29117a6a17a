// The media team's old formula. It's kept with its faults, since it's what the ladder is compared to.
#include "equal_share.h"

void equal_share(uint32_t bandwidth_kbps, uint32_t audio_kbps, struct video_stream *streams,
                 size_t stream_count) {
  // This underflows when audio alone exceeds the bandwidth, and leaves about 4 Tbps to share.
  uint32_t video_kbps = bandwidth_kbps - audio_kbps;

  size_t visible_count = 0;
  for (size_t i = 0; i < stream_count; i++) {
    if (streams[i].is_visible) visible_count++;
  }

  for (size_t i = 0; i < stream_count; i++) {
    struct video_stream *stream = &streams[i];
    stream->quality = 0;
    if (!stream->is_visible) continue;

    uint32_t share_kbps = video_kbps / visible_count;
    while (stream->quality < stream->level_count &&
           stream->level_kbps[stream->quality] <= share_kbps) {
      stream->quality++;
    }
  }
}
