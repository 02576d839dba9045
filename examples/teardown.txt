CPU0                            CPU1
----                            ----
spin_lock_irqsave(&dev->lock,
                  flags);
dev->state = READY;
complete(&ready) -------------> wait_for_completion(&ready)
                                if (dev->state)
                                    dev->buf = NULL;
dev->buf->len = 0;
                                spin_lock(&dev->lock);
                                dev->users--;
spin_unlock(&dev->lock);
