// The C side of legacy.stet, which only converts between Stet's types and the old function's.
// files: c
// cc: -Ic c/equal_share.c
#include "equal_share.h"
#include "stet.h"

static U32List legacy_divide(uint32_t bandwidth_kbps, uint32_t audio_kbps, StreamList streams) {
  struct video_stream *video = stet_allocate(streams.size * sizeof *video);
  for (size_t i = 0; i < streams.size; i++) {
    Stream stream = streams.data[i];
    video[i] = (struct video_stream){
        .is_visible = stream.is_visible,
        .level_kbps = stream.level_kbps.data,
        .level_count = stream.level_kbps.size,
    };
  }

  equal_share(bandwidth_kbps, audio_kbps, video, streams.size);

  U32List qualities = {0};
  for (size_t i = 0; i < streams.size; i++) stet_push(&qualities, video[i].quality);
  return qualities;
}
