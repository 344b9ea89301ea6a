// Turns a freeze of the ratio module's process into a crash, which the advisor recovers from. A
// frozen process can't answer `end_process`, so it keeps a kernel timer set to kill it, and a thread
// keeps putting that off. SIGKILL ends even a process that's stopped.
#ifdef __linux__
#include <pthread.h>
#include <signal.h>
#include <stdio.h>
#include <time.h>
#include <unistd.h>

// This is less than any call's time limit in ratios.stet, so a freeze costs a reading just one try.
static const struct itimerspec longest_freeze = {.it_value = {.tv_sec = 5}};

static timer_t timer;

static void *keep_alive(void *unused) {
  while (timer_settime(timer, 0, &longest_freeze, NULL) == 0) sleep(1);
  return unused;
}

// Runs as the module's process starts.
__attribute__((constructor)) static void start_watchdog(void) {
  struct sigevent kill_process = {.sigev_notify = SIGEV_SIGNAL, .sigev_signo = SIGKILL};
  pthread_t thread;
  if (timer_create(CLOCK_MONOTONIC, &kill_process, &timer) != 0
      || pthread_create(&thread, NULL, keep_alive, NULL) != 0)
    fputs("the ratio module has no watchdog, so it won't be replaced if it freezes\n", stderr);
}
#endif
