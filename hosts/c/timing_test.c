// Runs stage.c on a simulated clock and socket, for senders that stall or hang up at any byte of any
// line. What it replies, and when it closes, have to match a model that only knows when each byte
// arrived.
#include <errno.h>
#include <poll.h>
#include <stdarg.h>
#include <stdbool.h>
#include <stdint.h>
#include <stdio.h>
#include <stdlib.h>
#include <string.h>
#include <sys/socket.h>
#include <time.h>
#include <unistd.h>

#include "literals.h"
#include "testing.h"

// Times are in milliseconds.
enum { ALLOWED = 5000, DAY = 86400000 };

static struct Simulation {
  char bytes[256];
  int64_t arrivals[257];  // One for each byte, and then one for the sender's hanging up.
  size_t size, read_count;
  int64_t now;
  int64_t reply_time;  // How long the sender takes to accept each reply.
  bool oversleeps;     // Whether a wait outlasts its timeout, as when the daemon is suspended.
  char replies[512], log[64];
  int unsent_count;
} sim;

// Returns false if a signal interrupts the wait.
static bool sleep_until(int64_t time) {
  if (time <= sim.now) return true;
  bool is_interrupted = below(4) == 0;
  sim.now = is_interrupted ? sim.now + (int64_t)below(time - sim.now) : time;
  if (is_interrupted) errno = EINTR;
  return !is_interrupted;
}

ssize_t sim_read(void *buffer, size_t room) {
  if (!sleep_until(sim.arrivals[sim.read_count])) return -1;
  size_t size = 0;
  while (size < room && sim.read_count < sim.size && sim.arrivals[sim.read_count] <= sim.now) {
    ((char *)buffer)[size++] = sim.bytes[sim.read_count++];
  }

  return size;
}

int sim_poll(struct pollfd *socket, nfds_t count, int timeout) {
  (void)count;
  int64_t arrival = sim.arrivals[sim.read_count];
  bool is_ready = timeout < 0 || sim.oversleeps || arrival <= sim.now + timeout;
  if (!sleep_until(is_ready ? arrival : sim.now + timeout)) return -1;
  socket->revents = is_ready ? POLLIN : 0;
  return is_ready;
}

int sim_clock_gettime(struct timespec *time) {
  *time = (struct timespec){.tv_sec = sim.now / 1000, .tv_nsec = sim.now % 1000 * 1000000};
  return 0;
}

void sim_printf(const char *format, ...) {
  va_list values;
  va_start(values, format);
  size_t size = strlen(sim.replies);
  vsnprintf(sim.replies + size, sizeof sim.replies - size, format, values);
  va_end(values);
  for (const char *at = sim.replies + size; *at; at++) sim.unsent_count += *at == '\n';
}

void sim_fflush(void) {
  sim.now += sim.unsent_count * sim.reply_time;
  sim.unsent_count = 0;
}

// It fails, as it does on a pipe. connection_test.c tries real sockets.
int sim_shutdown(void) { return -1; }

#undef printf
#undef fprintf
#define read(socket, buffer, room) ((void)(socket), sim_read(buffer, room))
#define poll sim_poll
#define clock_gettime(clock, time) sim_clock_gettime(time)
#define alarm(seconds) ((void)0)
#define shutdown(socket, how) sim_shutdown()
#define printf sim_printf
#define fprintf(file, ...) snprintf(sim.log, sizeof sim.log, __VA_ARGS__)
#define fflush(file) sim_fflush()
#define main stage_main
#include "stage.c"
#undef main
#undef fprintf

static const struct Sample { const char *line, *reply; } samples[] = {
  {"\n", ""},
  {" \r\n", ""},
  {"AXIS2:VEL 3\n", ""},
  {"AXIS1:POS 15;POS?\r\n", "15\n"},
  {"AXIS1:POS 60\n", "error at column 11: a number is out of range\n"},
  {"AXIS1:POS 'a\n", "error at column 11: this isn't the form of a command\n"},
  {"SCAN:TABL #212\nAXIS1:POS?\n\n", "loaded 12 bytes\n"},
};

static const int64_t pauses[] = {1, 900, 2500, ALLOWED - 1, ALLOWED, ALLOWED + 1, DAY};
static const int64_t reply_times[] = {0, 3000, 7000};

// Returns whether the sender left a line unfinished.
static bool try_a_sender(const posline_Tree *tree, int run) {
  sim = (struct Simulation){.reply_time = PICK(reply_times), .oversleeps = below(8) == 0};
  char expected[sizeof sim.replies] = "";
  int64_t sent_at = 0, free_at = 0;
  bool is_late = false, is_cut_off = false;

  for (size_t left = 1 + below(6); left > 0; left--) {
    struct Sample sample = PICK(samples);
    size_t start = sim.size, whole = strlen(sample.line);
    size_t size = left == 1 && below(4) == 0 ? 1 + below(whole) : whole;
    for (size_t i = 0; i < size; i++) {
      if (below(i == 0 ? 3 : 16) == 0) sent_at += PICK(pauses);
      sim.arrivals[sim.size] = sent_at;
      sim.bytes[sim.size++] = sample.line[i];
    }

    if (left == 1) sim.arrivals[sim.size] = sent_at + PICK(pauses);
    if (is_late) continue;

    // A line's time starts once its first byte is there, and the lines before it have been answered.
    if (free_at < sim.arrivals[start]) free_at = sim.arrivals[start];
    is_late = (size < whole ? sim.arrivals[sim.size] : sent_at) >= free_at + ALLOWED;
    if (is_late) {
      strcat(expected, "error: a line was left unfinished\n");
      free_at += ALLOWED;
    } else if (size < whole) {
      strcat(expected, "error: the last line was cut off\n");
      is_cut_off = true;
    } else {
      strcat(expected, sample.reply);
      if (free_at < sent_at) free_at = sent_at;
      if (*sample.reply) free_at += sim.reply_time;
    }
  }

  int64_t closes_at = is_late || free_at > sim.arrivals[sim.size] ? free_at : sim.arrivals[sim.size];
  const char *log = is_late      ? "closing: a line was left unfinished\n"
                    : is_cut_off ? "closing: the last line was cut off\n"
                                 : "";
  Ending ending = serve(tree);
  int64_t closed_at = sim.now;
  int exit_code = end_connection(ending);
  bool closes_rightly = !strcmp(sim.log, log) && exit_code == (is_late || is_cut_off) &&
                        (is_late && sim.oversleeps ? closed_at >= closes_at : closed_at == closes_at);
  if (closes_rightly && !strcmp(sim.replies, expected)) return is_late;

  fprintf(stderr, "FAILED: run %d\nsent:\n%s\nexpected:\n%sclosing at %lld\ngot:\n%sclosing at %lld, with exit code %d\n%s",
          run, sim.bytes, expected, (long long)closes_at, sim.replies, (long long)closed_at, exit_code, sim.log);
  exit(1);
}

int main(void) {
  posline_TreeOrTreeError tree = posline_Tree_new((posline_DeclarationSlice){declarations, COUNT(declarations)});
  if (tree.kind != posline_TreeOrTreeError_ok) return 1;

  int run_count = 100000, late_count = 0;
  for (int run = 0; run < run_count; run++) late_count += try_a_sender(&tree.ok, run);
  posline_drop_Tree(&tree.ok);

  if (late_count > run_count / 4 && late_count < run_count * 3 / 4) return 0;
  fprintf(stderr, "FAILED: %d of %d senders were late, so one outcome is hardly tried\n", late_count, run_count);
  return 1;
}
