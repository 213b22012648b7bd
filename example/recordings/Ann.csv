time,depth_m,clock
2027-01-04 08:01:07,0.0,
2027-01-04 08:01:37,3.2,
2027-01-04 08:02:07,8.9,
2027-01-04 08:02:37,15.1,
2027-01-04 08:03:07,17.9,
2027-01-04 08:03:37,18.3,
2027-01-04 08:04:07,18.4,
2027-01-04 08:04:37,18.5,
2027-01-04 08:05:07,18.5,
2027-01-04 08:05:37,18.3,
2027-01-04 08:06:07,18.2,
2027-01-04 08:06:37,18.1,
2027-01-04 08:07:07,17.9,
2027-01-04 08:07:37,17.7,
2027-01-04 08:08:07,17.6,
2027-01-04 08:08:37,17.4,
2027-01-04 08:09:07,17.5,
2027-01-04 08:09:37,17.7,
2027-01-04 08:10:07,17.7,
2027-01-04 08:10:37,16.9,
2027-01-04 08:11:07,16.1,
2027-01-04 08:11:37,15.2,
2027-01-04 08:12:07,14.4,
2027-01-04 08:12:37,13.4,
2027-01-04 08:13:07,12.3,
2027-01-04 08:13:37,11.5,
2027-01-04 08:14:07,11.4,
2027-01-04 08:14:37,11.1,
2027-01-04 08:15:07,11.0,
2027-01-04 08:15:37,10.9,
2027-01-04 08:16:07,10.8,
2027-01-04 08:16:37,10.9,
2027-01-04 08:17:07,11.1,
2027-01-04 08:17:37,11.3,
2027-01-04 08:18:07,11.4,
2027-01-04 08:18:37,11.6,
2027-01-04 08:19:07,11.8,
2027-01-04 08:19:37,11.8,
2027-01-04 08:20:07,11.7,
2027-01-04 08:20:37,11.7,
2027-01-04 08:21:07,11.4,
2027-01-04 08:21:37,11.3,
2027-01-04 08:22:07,11.0,
2027-01-04 08:22:37,10.9,
2027-01-04 08:23:07,10.9,
2027-01-04 08:23:37,10.6,
2027-01-04 08:24:07,10.3,
2027-01-04 08:24:37,9.9,
2027-01-04 08:25:07,9.7,
2027-01-04 08:25:37,9.3,
2027-01-04 08:26:07,9.0,
2027-01-04 08:26:37,8.7,
2027-01-04 08:27:07,8.5,
2027-01-04 08:27:37,8.5,
2027-01-04 08:28:07,8.4,
2027-01-04 08:28:37,8.1,
2027-01-04 08:29:07,7.8,
2027-01-04 08:29:37,7.7,
2027-01-04 08:30:07,7.6,
2027-01-04 08:30:37,7.6,
2027-01-04 08:31:07,7.6,
2027-01-04 08:31:37,7.7,
2027-01-04 08:32:07,7.9,
2027-01-04 08:32:37,8.1,
2027-01-04 08:33:07,8.3,
2027-01-04 08:33:37,8.5,
2027-01-04 08:34:07,8.6,
2027-01-04 08:34:37,8.6,
2027-01-04 08:35:07,8.5,
2027-01-04 08:35:37,8.3,
2027-01-04 08:36:07,8.0,
2027-01-04 08:36:37,7.8,
2027-01-04 08:37:07,7.8,
2027-01-04 08:37:37,7.6,
2027-01-04 08:38:07,7.6,
2027-01-04 08:38:37,7.7,
2027-01-04 08:39:07,7.8,
2027-01-04 08:39:37,8.1,
2027-01-04 08:40:07,8.2,
2027-01-04 08:40:37,8.4,
2027-01-04 08:41:07,8.5,
2027-01-04 08:41:37,8.0,
2027-01-04 08:42:07,7.5,
2027-01-04 08:42:37,7.1,
2027-01-04 08:43:07,6.4,
2027-01-04 08:43:37,5.7,
2027-01-04 08:44:07,5.2,
2027-01-04 08:44:37,4.9,
2027-01-04 08:45:07,4.9,
2027-01-04 08:45:37,4.8,
2027-01-04 08:46:07,4.8,
2027-01-04 08:46:37,4.9,
2027-01-04 08:47:07,5.1,
2027-01-04 08:47:37,5.1,
2027-01-04 08:48:07,5.1,
2027-01-04 08:48:37,5.1,
2027-01-04 08:49:07,5.1,
2027-01-04 08:49:37,5.0,
2027-01-04 08:50:07,5.0,
2027-01-04 08:50:37,4.8,
2027-01-04 08:51:07,4.7,
2027-01-04 08:51:37,4.6,
2027-01-04 08:52:07,4.5,
2027-01-04 08:52:37,3.8,
2027-01-04 08:53:07,2.0,
2027-01-04 08:53:37,0.4,
2027-01-04 08:54:07,0.0,
2027-01-04 08:54:37,0.0,
2027-01-04 11:35:57,0,
2027-01-04 11:36:27,2.4,
2027-01-04 11:36:57,3.9,
2027-01-04 11:37:27,3.1,
2027-01-04 11:37:57,0.4,
2027-01-04 11:38:27,0,
2027-01-04 11:38:57,0,
2027-01-04 11:39:27,0.2,
2027-01-04 11:39:57,0.0,
2027-01-04 11:40:27,4.4,
2027-01-04 11:40:57,10.6,
2027-01-04 11:41:27,16.8,
2027-01-04 11:41:57,23.0,
2027-01-04 11:42:27,29.1,
2027-01-04 11:42:57,29.0,
2027-01-04 11:43:27,29.0,
2027-01-04 11:43:57,28.9,
2027-01-04 11:44:27,28.6,
2027-01-04 11:44:57,28.5,
2027-01-04 11:45:27,28.3,
2027-01-04 11:45:57,28.1,
2027-01-04 11:46:27,28.1,
2027-01-04 11:46:57,28.1,
2027-01-04 11:47:27,28.2,
2027-01-04 11:47:57,28.5,
2027-01-04 11:48:27,28.6,
2027-01-04 11:48:57,28.9,
2027-01-04 11:49:27,29.0,
2027-01-04 11:49:57,29.1,
2027-01-04 11:50:27,28.8,
2027-01-04 11:50:57,27.3,
2027-01-04 11:51:27,25.6,
2027-01-04 11:51:57,23.9,
2027-01-04 11:52:27,22.3,
2027-01-04 11:52:57,20.7,
2027-01-04 11:53:27,19.1,
2027-01-04 11:53:57,18.3,
2027-01-04 11:54:27,18.4,
2027-01-04 11:54:57,18.6,
2027-01-04 11:55:27,18.9,
2027-01-04 11:55:57,19.0,
2027-01-04 11:56:27,19.3,
2027-01-04 11:56:57,19.3,
2027-01-04 11:57:27,19.4,
2027-01-04 11:57:57,19.3,
2027-01-04 11:58:27,19.2,
2027-01-04 11:58:57,19.0,
2027-01-04 11:59:27,18.8,
2027-01-04 11:59:57,18.7,
2027-01-04 12:00:27,18.4,
2027-01-04 12:00:57,18.4,
2027-01-04 12:01:27,18.4,
2027-01-04 12:01:57,18.5,
2027-01-04 12:02:27,18.6,
2027-01-04 12:02:57,18.8,
2027-01-04 12:03:27,19.2,
2027-01-04 12:03:57,19.3,
2027-01-04 12:04:27,19.4,
2027-01-04 12:04:57,19.1,
2027-01-04 12:05:27,18.6,
2027-01-04 12:05:57,18.0,
2027-01-04 12:06:27,17.5,
2027-01-04 12:06:57,16.8,
2027-01-04 12:07:27,16.3,
2027-01-04 12:07:57,15.9,
2027-01-04 12:08:27,15.9,
2027-01-04 12:08:57,15.9,
2027-01-04 12:09:27,15.9,
2027-01-04 12:09:57,16.2,
2027-01-04 12:10:27,16.4,
2027-01-04 12:10:57,16.6,
2027-01-04 12:11:27,16.8,
2027-01-04 12:11:57,16.9,
2027-01-04 12:12:27,16.8,
2027-01-04 12:12:57,16.8,
2027-01-04 12:13:27,16.5,
2027-01-04 12:13:57,16.3,
2027-01-04 12:14:27,16.2,
2027-01-04 12:14:57,16.0,
2027-01-04 12:15:27,15.8,
2027-01-04 12:15:57,15.8,
2027-01-04 12:16:27,15.9,
2027-01-04 12:16:57,16.1,
2027-01-04 12:17:27,16.1,
2027-01-04 12:17:57,15.4,
2027-01-04 12:18:27,14.7,
2027-01-04 12:18:57,14.0,
2027-01-04 12:19:27,13.3,
2027-01-04 12:19:57,12.3,
2027-01-04 12:20:27,11.3,
2027-01-04 12:20:57,10.4,
2027-01-04 12:21:27,9.7,
2027-01-04 12:21:57,9.0,
2027-01-04 12:22:27,8.3,
2027-01-04 12:22:57,7.7,
2027-01-04 12:23:27,7.1,
2027-01-04 12:23:57,6.8,
2027-01-04 12:24:27,6.3,
2027-01-04 12:24:57,5.9,
2027-01-04 12:25:27,5.4,
2027-01-04 12:25:57,5.4,
2027-01-04 12:26:27,5.5,
2027-01-04 12:26:57,5.5,
2027-01-04 12:27:27,5.4,
2027-01-04 12:27:57,5.3,
2027-01-04 12:28:27,5.1,
2027-01-04 12:28:57,3.8,
2027-01-04 12:29:27,1.9,
2027-01-04 12:29:57,0.1,
2027-01-04 12:30:27,0.0,
2027-01-04 12:30:57,0.0,
2027-01-05 07:57:57,0.0,
2027-01-05 07:58:27,5.6,
2027-01-05 07:58:57,11.3,
2027-01-05 07:59:27,17.2,
2027-01-05 07:59:57,22.3,
2027-01-05 08:00:27,22.3,
2027-01-05 08:00:57,22.5,
2027-01-05 08:01:27,22.5,
2027-01-05 08:01:57,22.8,
2027-01-05 08:02:27,23.1,
2027-01-05 08:02:57,23.2,
2027-01-05 08:03:27,23.4,
2027-01-05 08:03:57,23.3,
2027-01-05 08:04:27,23.3,
2027-01-05 08:04:57,23.1,
2027-01-05 08:05:27,22.9,
2027-01-05 08:05:57,22.7,
2027-01-05 08:06:27,22.4,
2027-01-05 08:06:57,22.3,
2027-01-05 08:07:27,22.4,
2027-01-05 08:07:57,22.4,
2027-01-05 08:08:27,22.5,
2027-01-05 08:08:57,22.7,
2027-01-05 08:09:27,22.9,
2027-01-05 08:09:57,23.1,
2027-01-05 08:10:27,23.3,
2027-01-05 08:10:57,23.3,
2027-01-05 08:11:27,23.3,
2027-01-05 08:11:57,22.6,
2027-01-05 08:12:27,21.0,
2027-01-05 08:12:57,19.4,
2027-01-05 08:13:27,17.8,
2027-01-05 08:13:57,16.3,
2027-01-05 08:14:27,14.9,
2027-01-05 08:14:57,13.3,
2027-01-05 08:15:27,13.2,
2027-01-05 08:15:57,13.2,
2027-01-05 08:16:27,13.6,
2027-01-05 08:16:57,13.6,
2027-01-05 08:17:27,13.8,
2027-01-05 08:17:57,14.0,
2027-01-05 08:18:27,14.1,
2027-01-05 08:18:57,14.0,
2027-01-05 08:19:27,13.9,
2027-01-05 08:19:57,13.7,
2027-01-05 08:20:27,13.4,
2027-01-05 08:20:57,13.2,
2027-01-05 08:21:27,13.1,
2027-01-05 08:21:57,13.1,
2027-01-05 08:22:27,12.7,
2027-01-05 08:22:57,12.5,
2027-01-05 08:23:27,12.5,
2027-01-05 08:23:57,12.2,
2027-01-05 08:24:27,12.3,
2027-01-05 08:24:57,12.0,
2027-01-05 08:25:27,12.0,
2027-01-05 08:25:57,12.0,
2027-01-05 08:26:27,12.0,
2027-01-05 08:26:57,11.7,
2027-01-05 08:27:27,11.6,
2027-01-05 08:27:57,11.3,
2027-01-05 08:28:27,11.2,
2027-01-05 08:28:57,11.0,
2027-01-05 08:29:27,11.1,
2027-01-05 08:29:57,11.0,
2027-01-05 08:30:27,11.1,
2027-01-05 08:30:57,11.3,
2027-01-05 08:31:27,11.6,
2027-01-05 08:31:57,11.8,
2027-01-05 08:32:27,12.0,
2027-01-05 08:32:57,12.0,
2027-01-05 08:33:27,12.0,
2027-01-05 08:33:57,12.0,
2027-01-05 08:34:27,11.7,
2027-01-05 08:34:57,11.5,
2027-01-05 08:35:27,11.4,
2027-01-05 08:35:57,11.2,
2027-01-05 08:36:27,11.1,
2027-01-05 08:36:57,11.1,
2027-01-05 08:37:27,11.0,
2027-01-05 08:37:57,11.3,
2027-01-05 08:38:27,11.1,
2027-01-05 08:38:57,11.0,
2027-01-05 08:39:27,10.8,
2027-01-05 08:39:57,10.4,
2027-01-05 08:40:27,10.1,
2027-01-05 08:40:57,9.7,
2027-01-05 08:41:27,9.2,
2027-01-05 08:41:57,8.6,
2027-01-05 08:42:27,7.9,
2027-01-05 08:42:57,7.3,
2027-01-05 08:43:27,6.8,
2027-01-05 08:43:57,6.4,
2027-01-05 08:44:27,6.0,
2027-01-05 08:44:57,5.6,
2027-01-05 08:45:27,5.3,
2027-01-05 08:45:57,5.1,
2027-01-05 08:46:27,4.9,
2027-01-05 08:46:57,5.0,
2027-01-05 08:47:27,5.0,
2027-01-05 08:47:57,5.1,
2027-01-05 08:48:27,5.0,
2027-01-05 08:48:57,4.9,
2027-01-05 08:49:27,4.4,
2027-01-05 08:49:57,2.5,
2027-01-05 08:50:27,0.7,
2027-01-05 08:50:57,0.0,
2027-01-05 08:51:27,0.0,
2027-01-05 08:51:57,0.0,
2027-01-05 11:30:27,0.0,
2027-01-05 11:30:57,5.8,
2027-01-05 11:31:27,11.9,
2027-01-05 11:31:57,18.2,
2027-01-05 11:32:27,24.4,
2027-01-05 11:32:57,27.5,
2027-01-05 11:33:27,27.5,
2027-01-05 11:33:57,27.5,
2027-01-05 11:34:27,27.4,
2027-01-05 11:34:57,27.1,
2027-01-05 11:35:27,27.0,
2027-01-05 11:35:57,26.7,
2027-01-05 11:36:27,26.7,
2027-01-05 11:36:57,26.6,
2027-01-05 11:37:27,26.6,
2027-01-05 11:37:57,26.7,
2027-01-05 11:38:27,26.8,
2027-01-05 11:38:57,27.0,
2027-01-05 11:39:27,27.2,
2027-01-05 11:39:57,27.4,
2027-01-05 11:40:27,27.6,
2027-01-05 11:40:57,27.5,
2027-01-05 11:41:27,27.5,
2027-01-05 11:41:57,27.4,
2027-01-05 11:42:27,27.2,
2027-01-05 11:42:57,27.0,
2027-01-05 11:43:27,26.8,
2027-01-05 11:43:57,26.7,
2027-01-05 11:44:27,26.6,
2027-01-05 11:44:57,26.6,
2027-01-05 11:45:27,26.7,
2027-01-05 11:45:57,26.9,
2027-01-05 11:46:27,27.2,
2027-01-05 11:46:57,27.4,
2027-01-05 11:47:27,27.2,
2027-01-05 11:47:57,26.9,
2027-01-05 11:48:27,26.5,
2027-01-05 11:48:57,26.0,
2027-01-05 11:49:27,25.4,
2027-01-05 11:49:57,24.9,
2027-01-05 11:50:27,24.3,
2027-01-05 11:50:57,24.1,
2027-01-05 11:51:27,24.1,
2027-01-05 11:51:57,24.1,
2027-01-05 11:52:27,24.1,
2027-01-05 11:52:57,24.2,
2027-01-05 11:53:27,24.5,
2027-01-05 11:53:57,24.7,
2027-01-05 11:54:27,24.8,
2027-01-05 11:54:57,25.1,
2027-01-05 11:55:27,25.1,
2027-01-05 11:55:57,25.0,
2027-01-05 11:56:27,24.8,
2027-01-05 11:56:57,24.6,
2027-01-05 11:57:27,24.4,
2027-01-05 11:57:57,24.3,
2027-01-05 11:58:27,24.2,
2027-01-05 11:58:57,24.1,
2027-01-05 11:59:27,24.0,
2027-01-05 11:59:57,23.4,
2027-01-05 12:00:27,22.6,
2027-01-05 12:00:57,22.1,
2027-01-05 12:01:27,21.4,
2027-01-05 12:01:57,20.7,
2027-01-05 12:02:27,20.0,
2027-01-05 12:02:57,19.5,
2027-01-05 12:03:27,19.4,
2027-01-05 12:03:57,19.2,
2027-01-05 12:04:27,19.1,
2027-01-05 12:04:57,18.8,
2027-01-05 12:05:27,18.7,
2027-01-05 12:05:57,18.6,
2027-01-05 12:06:27,18.5,
2027-01-05 12:06:57,18.6,
2027-01-05 12:07:27,18.6,
2027-01-05 12:07:57,18.9,
2027-01-05 12:08:27,19.0,
2027-01-05 12:08:57,19.2,
2027-01-05 12:09:27,19.4,
2027-01-05 12:09:57,19.6,
2027-01-05 12:10:27,19.5,
2027-01-05 12:10:57,19.4,
2027-01-05 12:11:27,19.3,
2027-01-05 12:11:57,19.0,
2027-01-05 12:12:27,18.5,
2027-01-05 12:12:57,17.7,
2027-01-05 12:13:27,17.1,
2027-01-05 12:13:57,16.4,
2027-01-05 12:14:27,15.8,
2027-01-05 12:14:57,15.5,
2027-01-05 12:15:27,15.1,
2027-01-05 12:15:57,14.4,
2027-01-05 12:16:27,13.6,
2027-01-05 12:16:57,12.7,
2027-01-05 12:17:27,11.8,
2027-01-05 12:17:57,10.8,
2027-01-05 12:18:27,9.6,
2027-01-05 12:18:57,8.5,
2027-01-05 12:19:27,7.3,
2027-01-05 12:19:57,6.1,
2027-01-05 12:20:27,5.0,
2027-01-05 12:20:57,4.7,
2027-01-05 12:21:27,4.8,
2027-01-05 12:21:57,4.9,
2027-01-05 12:22:27,5.0,
2027-01-05 12:22:57,5.1,
2027-01-05 12:23:27,5.2,
2027-01-05 12:23:57,3.8,
2027-01-05 12:24:27,1.8,
2027-01-05 12:24:57,0.0,
2027-01-05 12:25:27,0.0,
2027-01-05 12:25:57,0.0,
