// The C side of libpng.stet. It avoids libpng's simplified calls, which apply gamma and so would
// change pixels.
// cc: -lpng -lz -lm
#include <png.h>
#include <stdio.h>
#include <string.h>
#include "stet.h"

// Deflate can't shrink data by more than this factor.
enum { MAX_COMPRESSION = 1032 };

typedef struct { char text[200]; } Message;

static void keep_error(png_structp png, png_const_charp text) {
  Message *message = png_get_error_ptr(png);
  snprintf(message->text, sizeof message->text, "%s", text);
  png_longjmp(png, 1);
}

// A fault that could change a pixel is an error, and not a warning.
static void ignore_warning(png_structp png, png_const_charp text) { (void)png, (void)text; }

static void read_bytes(png_structp png, png_bytep out, size_t size) {
  Bytes *rest = png_get_io_ptr(png);
  if (size > rest->size) png_error(png, "the file is cut short");
  memcpy(out, rest->data, size);
  rest->data += size;
  rest->size -= size;
}

static void write_bytes(png_structp png, png_bytep data, size_t size) {
  Bytes *file = png_get_io_ptr(png);
  stet_append(file, data, size);
}

static void flush_nothing(png_structp png) { (void)png; }

// Returns the rows, once libpng has converted each to `row_size` bytes, and checks the rest of the file.
static png_bytep read_rows(png_structp png, png_infop info, size_t row_size, size_t height) {
  int passes = png_set_interlace_handling(png);
  png_read_update_info(png, info);
  if (png_get_rowbytes(png, info) != row_size) png_error(png, "it can't be converted to RGBA");

  png_bytep rows = stet_allocate(row_size * height);
  for (int pass = 0; pass < passes; pass++) {
    for (size_t y = 0; y < height; y++) png_read_row(png, rows + y * row_size, NULL);
  }

  png_read_end(png, info);
  return rows;
}

static uint32_t *read_colors(png_structp png, png_infop info, size_t width, size_t height) {
  png_set_expand(png);
  png_set_gray_to_rgb(png);
  png_set_add_alpha(png, 0xff, PNG_FILLER_AFTER);
  uint32_t *pixels = (uint32_t *)read_rows(png, info, 4 * width, height);
  for (size_t i = 0; i < width * height; i++) pixels[i] = png_get_uint_32((png_bytep)&pixels[i]);
  return pixels;
}

// libpng could look the colors up, but it makes a pixel black if the palette is too short for it.
static uint32_t *read_by_palette(png_structp png, png_infop info, size_t width, size_t height) {
  png_set_packing(png);
  png_bytep indexes = read_rows(png, info, width, height);

  png_colorp colors = NULL;
  png_bytep alphas = NULL;
  int color_count = 0, alpha_count = 0;
  png_get_PLTE(png, info, &colors, &color_count);
  png_get_tRNS(png, info, &alphas, &alpha_count, NULL);

  uint32_t *pixels = stet_allocate(4 * width * height);
  for (size_t i = 0; i < width * height; i++) {
    int index = indexes[i];
    if (index >= color_count) png_error(png, "a pixel's color isn't in the palette");
    png_color color = colors[index];
    png_byte rgba[] = {color.red, color.green, color.blue, index < alpha_count ? alphas[index] : 0xff};
    pixels[i] = png_get_uint_32(rgba);
  }

  return pixels;
}

static Raster read_raster(png_structp png, png_infop info, Bytes rest) {
  size_t file_size = rest.size;
  png_set_read_fn(png, &rest, read_bytes);
  // By default libpng carries on after many faults, such as by dropping the icon's transparency.
  png_set_crc_action(png, PNG_CRC_ERROR_QUIT, PNG_CRC_ERROR_QUIT);
  png_set_benign_errors(png, 0);
  // Only the chunks that give the pixels are parsed, so the others may hold anything, of any size.
  png_set_keep_unknown_chunks(png, PNG_HANDLE_CHUNK_NEVER, NULL, -1);
  png_set_chunk_malloc_max(png, 0);
  png_read_info(png, info);

  size_t width = png_get_image_width(png, info), height = png_get_image_height(png, info);
  if (png_get_bit_depth(png, info) > 8) png_error(png, "it has 16 bits a channel, and sheets have 8");
  if (png_get_rowbytes(png, info) * height / MAX_COMPRESSION > file_size) {
    png_error(png, "the file is too short for its width and height");
  }

  uint32_t *pixels = png_get_color_type(png, info) == PNG_COLOR_TYPE_PALETTE
                         ? read_by_palette(png, info, width, height)
                         : read_colors(png, info, width, height);
  return (Raster){.width = (int64_t)width, .height = (int64_t)height, .pixels = {pixels, width * height}};
}

static Bytes write_file(png_structp png, png_infop info, const uint32_t *pixels, size_t width, size_t height) {
  Bytes file = {0};
  png_set_write_fn(png, &file, write_bytes, flush_nothing);
  png_set_IHDR(png, info, (png_uint_32)width, (png_uint_32)height, 8, PNG_COLOR_TYPE_RGBA,
               PNG_INTERLACE_NONE, PNG_COMPRESSION_TYPE_DEFAULT, PNG_FILTER_TYPE_DEFAULT);
  png_write_info(png, info);

  png_bytep row = stet_allocate(4 * width);
  for (size_t y = 0; y < height; y++) {
    for (size_t x = 0; x < width; x++) png_save_uint_32(row + 4 * x, pixels[y * width + x]);
    png_write_row(png, row);
  }

  png_write_end(png, NULL);
  return file;
}

static StetOutcome libpng_decode(Bytes file, StetOutcome ok(Raster result)) {
  Message *message = stet_allocate(sizeof *message);
  png_structp png = png_create_read_struct(PNG_LIBPNG_VER_STRING, message, keep_error, ignore_warning);
  png_infop info = png_create_info_struct(png);
  if (!info || setjmp(png_jmpbuf(png))) {
    png_destroy_read_struct(&png, &info, NULL);
    return stet_fail("%s", message->text[0] ? message->text : "libpng couldn't start");
  }

  Raster raster = read_raster(png, info, file);
  png_destroy_read_struct(&png, &info, NULL);
  return ok(raster);
}

static StetOutcome libpng_encode(U32Slice pixels, int64_t width, int64_t height, StetOutcome ok(Bytes result)) {
  Message *message = stet_allocate(sizeof *message);
  png_structp png = png_create_write_struct(PNG_LIBPNG_VER_STRING, message, keep_error, ignore_warning);
  png_infop info = png_create_info_struct(png);
  if (!info || setjmp(png_jmpbuf(png))) {
    png_destroy_write_struct(&png, &info);
    return stet_fail("%s", message->text[0] ? message->text : "libpng couldn't start");
  }

  Bytes file = write_file(png, info, pixels.data, (size_t)width, (size_t)height);
  png_destroy_write_struct(&png, &info);
  return ok(file);
}
